<style>
text { font: 11px "Helvetica Neue", Arial, "Liberation Sans", sans-serif; fill: #24303a }
.page { fill: #f1efe9 }
.panel { fill: #fff; stroke: #dcd8cd }
.title { font-size: 22px; font-weight: bold }
.heading { font-size: 14px; font-weight: bold }
.column { letter-spacing: 1.5px; font-weight: bold }
.key, .remark { font-size: 12px }
.muted, .column { fill: #5f6b76 }
.middle { text-anchor: middle }
.end { text-anchor: end }
.card text { font-family: Menlo, Consolas, "DejaVu Sans Mono", monospace }
.card .strong { font-size: 13px; font-weight: bold }
.card .light { fill: #fff }
.card .held { fill: #c0261b }
.card .band { fill: #35495c }
.card .outline { fill: none; stroke: #35495c }
.row rect { stroke: #fff }
.agrees .tint { fill: #e9f5ee }
.unmatched .tint { fill: #fdf2d9 }
.never_arrived .tint { fill: #fbe0dd }
.agrees .ink { fill: #1c7550 }
.remarked .ink { fill: #8f5a00 }
.unmatched .ink { fill: #8f5a00 }
.never_arrived .ink { fill: #c0261b }
.link path, .stub path { fill: none; stroke-width: 2 }
.link .halo { stroke: #fff; stroke-width: 6 }
.link .wire { stroke: #2a8a63 }
.inferred .wire { stroke-dasharray: 6 4 }
.link rect { fill: #fff; stroke: #2a8a63 }
.link text { fill: #165c3f; font-weight: bold }
.link:hover .wire { stroke: #0d3b28; stroke-width: 4 }
.stub text { font-weight: bold }
.stub.unmatched path, .stub.unmatched rect { stroke: #d0921c }
.stub.unmatched rect { fill: #fdf2d9 }
.stub.unmatched text { fill: #7a4c00 }
.stub.never_arrived path { stroke: #c0261b }
.stub.never_arrived rect { fill: #c0261b }
.stub.never_arrived text { fill: #fff }
</style>
