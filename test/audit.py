#!/usr/bin/env python3
"""Draws large generated papers with $PROGRAM, and audits the SVG as a reader would: by the text
that's shown, and by which rows the wires touch."""
import bisect
import collections
import os
import random
import re
import subprocess
import xml.etree.ElementTree as xml

SVG = "{http://www.w3.org/2000/svg}"


def generate(order_lines, item_count, max_quantity):
    """Returns rows with partial deliveries, lost boxes and missing references."""
    rng = random.Random(1)
    rows = []

    def sometimes(reference):
        return reference if rng.random() < 0.6 else ""

    for at in range(order_lines):
        item, quantity = f"<{rng.randrange(item_count)}&>", rng.randint(1, max_quantity)
        order = f"PO-{at // 4}"
        rows.append(("order", order, item, quantity, "", ""))
        first = rng.choice([quantity, rng.randint(0, quantity)])
        for part in (first, quantity - first):
            box = at // 4 + rng.randrange(3)
            note = f"DN-{box}"
            if rng.random() < 0.95:
                rows.append(("delivery", note, item, part, sometimes(order), ""))
            rows.append(("invoice", f"INV-{box // 2}", item, part, sometimes(order), sometimes(note)))
    return rows


def groups(element, name):
    return [g for g in element.iter(SVG + "g") if name in g.get("class", "").split()]


def texts(element):
    return [text.text for text in element.findall(SVG + "text")]


def count_in(label):
    return int(label.split()[0].replace(",", ""))


def audit_panel(panel):
    """Checks one cluster, and returns the (document, item, quantity) of each of its rows."""
    lines, edges, attached = [], collections.defaultdict(list), collections.Counter()
    for card in groups(panel, "card"):
        for row in groups(card, "row"):
            box = row.find(SVG + "rect")
            x, y, width, height = (int(box.get(name)) for name in ("x", "y", "width", "height"))
            _, item, quantity = texts(row)[:3]
            edges[x].append((y, y + height, len(lines), "left"))
            edges[x + width].append((y, y + height, len(lines), "right"))
            lines.append((texts(card)[0], item, count_in(quantity)))
    for spans in edges.values():
        spans.sort()

    def attach(x, y, label):
        top, bottom, line, side = edges[x][bisect.bisect(edges[x], (y,)) - 1]
        assert top < y < bottom, f"{label} touches no row"
        attached[line, side] += count_in(label)
        return lines[line]

    for link in groups(panel, "link"):
        path = [int(number) for number in re.findall(r"-?\d+", link.find(SVG + "path").get("d"))]
        left_count, right_count = texts(link)
        left, right = attach(path[0], path[1], left_count), attach(path[-1], path[-2], right_count)
        assert left_count == right_count and left[1] == right[1], (left, right)
    for stub in groups(panel, "stub"):
        x, y, _ = (int(number) for number in re.findall(r"-?\d+", stub.find(SVG + "path").get("d")))
        document, _, _ = attach(x, y, texts(stub)[0])
        assert texts(stub)[0].endswith("billed, never arrived") == document.startswith("INV")

    for at, (document, _, quantity) in enumerate(lines):
        assert attached[at, "left"] == (0 if document.startswith("PO") else quantity), lines[at]
        assert attached[at, "right"] == (0 if document.startswith("INV") else quantity), lines[at]
    return lines


def audit(rows):
    header = ("kind", "document", "item", "quantity", "order_ref", "delivery_ref")
    text = "".join(",".join(map(str, row)) + "\n" for row in [header] + rows)
    output = subprocess.run([os.environ["PROGRAM"]], input=text.encode(), stdout=subprocess.PIPE, check=True)
    panels = [g for g in xml.fromstring(output.stdout).findall(SVG + "g") if g.get("transform")]
    drawn = [line for panel in panels for line in audit_panel(panel)]
    assert sorted(drawn) == sorted(row[1:4] for row in rows), "the rows aren't those supplied"


audit(generate(order_lines=4000, item_count=300, max_quantity=60))
audit(generate(order_lines=600, item_count=1, max_quantity=999_999_999_999))
