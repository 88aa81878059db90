// Which lines are joined where no reference says. matching.tests has the finer cases.
import server/scenarios
import ./helpers { expect_output }

test "a guess takes an equal quantity whose date is in sequence, or else the oldest"
    with scenarios {
  input = """
    kind,document,date,item,quantity
    order,PO-1,2026-01-20,gloves,9
    order,PO-1,,tips,9
    order,PO-2,2026-01-10,gloves,9
    order,PO-3,2026-03-15,gloves,5
    order,PO-3,,tips,5
    delivery,DN-1,2026-02-28,gloves,5
    delivery,DN-2,2026-03-01,tips,5
    """
  expect_output("--text", input, """
    7 lines on 5 documents, in 3 clusters
      0 billed, never arrived
      10 not billed
      0 not ordered
      27 not delivered

    Cluster 1: some units are unmatched
      ! gloves: 9 not delivered (PO-1 line 1)
      ! tips: 9 not delivered (PO-1 line 2)

    Cluster 2: some units are unmatched
      ! gloves: 4 not delivered (PO-2 line 1)
      ! gloves: 5 not billed (DN-1 line 1)
      gloves: 5 from PO-2 line 1 to DN-1 line 1 (inferred)

    Cluster 3: some units are unmatched
      ! gloves: 5 not delivered (PO-3 line 1)
      ! tips: 5 not billed (DN-2 line 1)
      tips: 5 from PO-3 line 2 to DN-2 line 1 (inferred)

    """)
}
