#!/usr/bin/env python3
"""Draws large generated papers with $PROGRAM, and audits the SVG as a reader would: by the text
that's shown, by which rows the wires touch, and by which wires the style sheet dashes."""
import bisect
import collections
import os
import random
import re
import subprocess
import xml.etree.ElementTree as xml

SVG = "{http://www.w3.org/2000/svg}"

Row = collections.namedtuple("Row", "kind document line item quantity order_ref delivery_ref unit_price paid", defaults=["", ""])
Wire = collections.namedtuple("Wire", "left right units is_dashed")
Stub = collections.namedtuple("Stub", "row units label")
Verdict = collections.namedtuple("Verdict", "urgency style color mark heading")

GREEN, AMBER, RED = "#1c7550", "#8f5a00", "#c0261b"

AGREES = Verdict(0, "agrees", GREEN, "✓", "all quantities agree")
REMARKED = Verdict(1, "remarked", AMBER, None, "quantities agree, but read the remarks")
UNMATCHED = Verdict(2, "unmatched", AMBER, "≠", "some units are unmatched")
NEVER_ARRIVED = Verdict(3, "never_arrived", RED, "!", "something is billed but never arrived")

# What a stub says on each side that faces a column.
LABELS = {
    ("order", "right"): "not delivered",
    ("delivery", "left"): "not ordered",
    ("delivery", "right"): "not billed",
    ("invoice", "left"): "billed, never arrived",
}


def generate(order_lines, item_count, max_quantity, spread):
    """Returns rows with partial deliveries, lost lines and missing references. An order comes in up
    to `spread` boxes, which it shares with the next orders."""
    rng = random.Random(1)
    rows, line_counts = [], collections.Counter()

    def add(kind, document, item, quantity, *references):
        if rng.random() < (0.05 if kind == "delivery" else 0.02):
            return
        line_counts[document] += 1
        kept = [reference if rng.random() < 0.6 else "" for reference in references]
        rows.append(Row(kind, document, line_counts[document], item, quantity, *kept))

    for at in range(order_lines):
        item, quantity = f"<{rng.randrange(item_count)}&>", rng.randint(1, max_quantity)
        order = f"PO-{at // 4}"
        add("order", order, item, quantity, "", "")
        first = rng.choice([quantity, rng.randint(0, quantity)])
        for part in (first, quantity - first):
            box = at // 4 + rng.randrange(spread)
            add("delivery", f"DN-{box}", item, part, order, "")
            add("invoice", f"INV-{box // 2}", item, part, order, f"DN-{box}")
    return rows


def with_prices(rows, max_cents):
    """Prices every invoice row, and most of the others."""
    rng = random.Random(2)

    def price(row):
        whole, hundredths = divmod(rng.randint(0, max_cents), 100)
        return f"{whole}.{hundredths:02}" if row.kind == "invoice" or rng.random() < 0.9 else ""

    return [row._replace(unit_price=price(row)) for row in rows]


def with_paid(rows):
    """Says yes on the first line of about half the documents, of every kind."""
    rng = random.Random(3)
    return [row._replace(paid="yes") if row.line == 1 and rng.random() < 0.5 else row for row in rows]


def cents(amount):
    return int(re.sub(r"[,.]", "", amount))


def classes(element):
    return element.get("class", "").split()


def groups(element, name):
    return [g for g in element.findall(SVG + "g") if name in classes(g)]


def texts(element):
    return [text.text for text in element.findall(SVG + "text")]


def split_count(text):
    """Splits a text such as "1,200 not billed" into its number and the rest."""
    count, _, rest = text.partition(" ")
    return int(count.replace(",", "")), rest


def path_numbers(group):
    return [int(number) for number in re.findall(r"-?\d+", group.findall(SVG + "path")[-1].get("d"))]


def verdict_of(labels):
    if "billed, never arrived" in labels:
        return NEVER_ARRIVED
    return UNMATCHED if labels else AGREES


def dashed_class(page):
    """Returns the one class that the style sheet dashes the wires of."""
    (selector,) = re.findall(r"(.*) \{.*stroke-dasharray: [1-9]\d* [1-9]", page.find(SVG + "style").text)
    return re.fullmatch(r"\.(\w+) \.wire", selector)[1]


def is_dashed(link, dashed):
    return dashed in classes(link) and "wire" in classes(link.findall(SVG + "path")[-1])


class Panel:
    """What one cluster shows. `supplied` has each Row by its document and line number."""

    def __init__(self, element, supplied, dashed):
        self.heading, body = element.findall(SVG + "g")
        self.documents, self.rows, self.wires, self.stubs = [], [], [], []
        self.has_remark = any("remark" in classes(text) for text in body.findall(SVG + "text"))
        self.payments = {}  # each invoice's label, and whether it's red
        self.signs = {}  # each row's style and mark
        self.edges = collections.defaultdict(list)
        self.attached = collections.Counter()
        for card in groups(body, "card"):
            self.read_card(card, supplied)
        for spans in self.edges.values():
            spans.sort()
        for link in groups(body, "link"):
            self.read_link(link, dashed)
        for stub in groups(body, "stub"):
            self.read_stub(stub)

    def read_card(self, card, supplied):
        self.documents.append(texts(card)[0])
        for footer in card.findall(SVG + "text")[2:]:
            self.payments[texts(card)[0]] = (footer.text, "held" in classes(footer))
        for group in groups(card, "row"):
            number, item, amount = texts(group)[:3]
            quantity, mark = split_count(amount)
            row = supplied[texts(card)[0], int(number)]
            assert (item, quantity) == (row.item, row.quantity), row
            self.rows.append(row)
            self.signs[row] = (classes(group)[1], mark)

            box = group.find(SVG + "rect")
            x, y, width, height = (int(box.get(name)) for name in ("x", "y", "width", "height"))
            self.edges[x].append((y, y + height, row, "left"))
            self.edges[x + width].append((y, y + height, row, "right"))

    def attach(self, x, y, units):
        top, bottom, row, side = self.edges[x][bisect.bisect(self.edges[x], (y,)) - 1]
        assert top < y < bottom and units > 0, (row, units)
        self.attached[row, side] += units
        return row, side

    def read_link(self, link, dashed):
        path = path_numbers(link)
        left_count, right_count = texts(link)
        units, _ = split_count(left_count)
        left, _ = self.attach(path[0], path[1], units)
        right, _ = self.attach(path[-1], path[-2], units)
        assert left_count == right_count and left.item == right.item, (left, right)
        assert (left.kind, right.kind) in [("order", "delivery"), ("delivery", "invoice")], (left, right)
        self.wires.append(Wire(left, right, units, is_dashed(link, dashed)))

    def read_stub(self, stub):
        x, y, _ = path_numbers(stub)
        units, label = split_count(texts(stub)[0])
        row, side = self.attach(x, y, units)
        assert label == LABELS[row.kind, side] and classes(stub)[1] == verdict_of([label]).style, row
        self.stubs.append(Stub(row, units, label))

    def verdict(self):
        if self.has_remark and not self.stubs:
            return REMARKED
        return verdict_of([stub.label for stub in self.stubs])


def audit_rows(panel):
    """Each row adds up on each side, and is marked by its stubs."""
    labels = collections.defaultdict(list)
    for stub in panel.stubs:
        labels[stub.row].append(stub.label)
    for row in panel.rows:
        for side in ("left", "right"):
            assert panel.attached[row, side] == (row.quantity if (row.kind, side) in LABELS else 0), row
        verdict = verdict_of(labels[row])
        assert panel.signs[row] == (verdict.style, verdict.mark), row


def audit_dashes(wires):
    """A wire is solid just where the references state it, and never goes against one."""
    # Invoices that name a delivery note and an order state which order that many units came for.
    vouched = collections.defaultdict(collections.Counter)
    solid, guessed = collections.Counter(), collections.Counter()
    for wire in wires:
        left, right = wire.left, wire.right
        if right.kind == "invoice":
            assert right.delivery_ref in ("", left.document), wire
            names_same_order = right.order_ref != "" and right.order_ref == left.order_ref
            assert wire.is_dashed == (right.delivery_ref == "" and not names_same_order), wire
            if right.delivery_ref and right.order_ref:
                vouched[left][right.order_ref] += wire.units
        elif right.order_ref:
            assert right.order_ref == left.document and not wire.is_dashed, wire
        elif wire.is_dashed:
            guessed[right] += wire.units
        else:
            solid[right, left.document] += wire.units

    for (delivery, order), units in solid.items():
        assert units <= vouched[delivery][order], delivery
    for delivery, units in guessed.items():
        assert units <= delivery.quantity - sum(vouched[delivery].values()), delivery


def audit_headings(page, panels):
    """Each cluster is headed by its worst stub, or else by whether it has a remark, and
    the most urgent come first."""
    verdicts = [panel.verdict() for panel in panels]
    assert verdicts == sorted(verdicts, reverse=True), "the clusters are out of order"
    for number, (panel, verdict) in enumerate(zip(panels, verdicts), start=1):
        assert texts(panel.heading) == [f"Cluster {number}: {verdict.heading}"], texts(panel.heading)
        assert classes(panel.heading) == [verdict.style], texts(panel.heading)
        assert "ink" in classes(panel.heading.find(SVG + "text")), texts(panel.heading)
        assert f".{verdict.style} .ink {{ fill: {verdict.color} }}" in page.find(SVG + "style").text, verdict


def audit_header(page, panels, rows):
    """The top of the page adds up what's below it, and its key tells the two wires apart."""
    totals = collections.Counter()
    for stub in (stub for panel in panels for stub in panel.stubs):
        totals[stub.label] += stub.units
    shown = [(*split_count(texts(pill)[0]), classes(pill)[1]) for pill in groups(page, "stub")]
    expected = [(units, label, verdict_of([label]).style) for label, units in totals.items()]
    assert sorted(shown) == sorted(expected), (shown, expected)

    _, summary, *captions = texts(page)
    counts = [int(number.replace(",", "")) for number in re.findall(r"\d[\d,]*", summary)]
    assert counts == [len(rows), len({row.document for row in rows}), len(panels)], summary
    assert summary.endswith("Unmatched units in all:" if totals else "No units are unmatched."), summary

    dashes = [is_dashed(link, dashed_class(page)) for link in groups(page, "link")]
    assert list(zip(captions, dashes)) == [("stated by a reference", False), ("inferred, so check it", True)]


def audit_statement(rows, panels):
    """Each invoice adds up and is as the picture shows it, and only units on wires are paid for."""
    supplied = {(row.document, row.line): row for row in rows}
    wired, paid, payments = collections.Counter(), collections.Counter(), {}
    for wire in (wire for panel in panels for wire in panel.wires):
        wired[wire.left] += wire.units
        wired[wire.right] += wire.units
    billed = collections.Counter()
    left_out = {row.document for row in rows if row.kind == "invoice" and row.paid}
    for row in (row for row in rows if row.kind == "invoice" and row.document not in left_out):
        billed[row.document] += row.quantity * cents(row.unit_price)

    summary, *sections = run(rows, "--pay").decode().split("\n\n")
    totals = []
    for section in sections:
        name, *amounts = re.match(r"(.+): billed (\S+), pay (\S+), hold (\S+)", section).groups()
        pay, hold = (sum(map(cents, re.findall(rf": {verb} (\S+) for", section))) for verb in ("pay", "hold"))
        assert list(map(cents, amounts)) == [billed[name], pay, hold] and pay + hold == billed[name], name
        totals.append((billed[name], pay, hold))
        payments[name] = (f"pay {amounts[1]}, hold {amounts[2]}", hold > 0)

        pay_rows = re.findall(r"line (\d+), .*: pay (\S+) for (\S+) on (\S+) line (\d+)", section)
        for line, amount, count, order_name, order_line in pay_rows:
            ends = [supplied[name, int(line)], supplied[order_name, int(order_line)]]
            units, _ = split_count(count)
            assert cents(amount) == units * min(cents(end.unit_price) for end in ends if end.unit_price), ends
            paid.update({end: units for end in ends})

    assert all(units <= wired[row] for row, units in paid.items()), "a unit with no wire is paid for"
    assert list(map(cents, re.findall(r"[\d,]+\.\d\d", summary))) == list(map(sum, zip(*totals))), summary
    assert list(payments) == list(billed), "the invoices aren't as they were given"
    assert summary.startswith(f"{len(billed):,} invoices: "), summary
    assert summary.splitlines()[1:] == ([f"{len(left_out):,} paid invoices left out"] if left_out else []), summary
    payments.update({name: ("paid", False) for name in left_out})
    assert payments == {name: shown for panel in panels for name, shown in panel.payments.items()}


def wires_and_stubs(panels):
    wires = [(wire.left[:3], wire.right[:3], wire.units, wire.is_dashed) for panel in panels for wire in panel.wires]
    return wires, [(stub.row[:3], stub.units, stub.label) for panel in panels for stub in panel.stubs]


def run(rows, *options):
    text = "".join(",".join(map(str, row)) + "\n" for row in [Row._fields] + rows)
    command = [os.environ["PROGRAM"], *options]
    return subprocess.run(command, input=text.encode(), stdout=subprocess.PIPE, check=True).stdout


def audit(rows):
    """Checks the picture of these rows, and returns its panels."""
    page = xml.fromstring(run(rows))
    supplied, dashed = {(row.document, row.line): row for row in rows}, dashed_class(page)
    panels = [Panel(g, supplied, dashed) for g in page.findall(SVG + "g") if g.get("transform")]

    assert sorted(row for panel in panels for row in panel.rows) == sorted(rows), "a row isn't drawn once"
    cards = [document for panel in panels for document in panel.documents]
    assert len(cards) == len(set(cards)), "a document is drawn twice"
    for panel in panels:
        audit_rows(panel)
        audit_dashes(panel.wires)
    audit_headings(page, panels)
    audit_header(page, panels, rows)
    return panels


audit(generate(order_lines=4000, item_count=300, max_quantity=60, spread=3))
audit(generate(order_lines=600, item_count=1, max_quantity=999_999_999_999, spread=3))

for priced in (
    with_prices(generate(order_lines=4000, item_count=300, max_quantity=60, spread=3), max_cents=2),
    with_prices(generate(order_lines=600, item_count=1, max_quantity=999_999_999_999, spread=3), 99_999_999_999),
):
    panels, marked = audit(priced), with_paid(priced)
    audit_statement(priced, panels)
    marked_panels = audit(marked)
    audit_statement(marked, marked_panels)
    assert wires_and_stubs(marked_panels) == wires_and_stubs(panels), "marking invoices paid changed them"

small_clusters = audit(generate(order_lines=800, item_count=100_000, max_quantity=2000, spread=1))
assert {panel.verdict() for panel in small_clusters} == {AGREES, UNMATCHED, NEVER_ARRIVED}

(in_order,) = audit([Row(kind, kind, 1, "pen", 5, "", "") for kind in ("order", "delivery", "invoice")])
assert in_order.verdict() == AGREES

# Both are billed as they were delivered, but the invoice for ink names an order that wasn't supplied.
remarked, agreeing = audit([
    Row("order", "PO-1", 1, "pen", 5, "", ""),
    Row("delivery", "DN-1", 1, "pen", 5, "PO-1", ""),
    Row("invoice", "INV-1", 1, "pen", 5, "PO-1", "DN-1"),
    Row("order", "PO-2", 1, "ink", 5, "", ""),
    Row("delivery", "DN-2", 1, "ink", 5, "PO-2", ""),
    Row("invoice", "INV-2", 1, "ink", 5, "PO-9", "DN-2"),
])
assert (remarked.verdict(), agreeing.verdict()) == (REMARKED, AGREES)
