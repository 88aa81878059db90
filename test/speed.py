#!/usr/bin/env python3
"""Checks that $PROGRAM matches years of dated papers for one item in seconds, and that it finds just
the units that were lost. Also checks that it pays for one delivery of many orders in seconds, and
for the last few invoices of those years."""
import datetime
import os
import random
import subprocess

# Each run takes a few seconds. When the time grew with the cube of the lines, it took many minutes.
TIME_LIMIT = 60


def generate(line_count, orders_a_day, referenced):
    """Returns rows with partial deliveries and combined invoices, and how many units never came.
    `referenced` is the share of deliveries and invoices that name their orders."""
    rng = random.Random(1)
    rows, unbilled, lost, number = [], {}, 0, 0

    def add(kind, document, quantity, days_later, orders):
        date = datetime.date(2020, 1, 1) + datetime.timedelta(number // orders_a_day + days_later)
        references = ";".join(orders) if rng.random() < referenced else ""
        rows.append(f"{kind},{document},gloves,{quantity},{date},{references}\n")

    while len(rows) < line_count or unbilled:
        number += 1
        order, quantity = f"PO-{number}", rng.randint(1, 50)
        add("order", order, quantity, 0, [])
        first = rng.choice([quantity, rng.randint(1, quantity)])
        for box, part in enumerate([first, quantity - first]):
            if rng.random() < 0.03:
                lost += part
            elif part > 0:
                add("delivery", f"DN-{number}-{box}", part, 3 + box * rng.randrange(30), [order])
        unbilled[order] = quantity
        if rng.random() < 0.5:
            add("invoice", f"INV-{number}", sum(unbilled.values()), 35, unbilled)
            unbilled = {}
    return rows, lost


def check(**shape):
    rows, lost = generate(line_count=5000, **shape)
    text = "kind,document,item,quantity,date,order_ref\n" + "".join(rows)
    command = [os.environ["PROGRAM"], "--text"]
    report = subprocess.run(command, input=text, text=True, stdout=subprocess.PIPE, check=True, timeout=TIME_LIMIT)
    total = report.stdout.splitlines()[1]
    assert total == f"  {lost:,} billed, never arrived", (shape, total, lost)


def check_one_delivery(count):
    """Each invoice but the last names two orders, and only one choice suits them all."""
    rows = [f"order,PO-{number},gloves,10,{number},,\n" for number in range(count)]
    rows.append(f"delivery,DN,gloves,{10 * count},,,\n")
    for number in reversed(range(count)):
        rows.append(f"invoice,INV-{number},gloves,10,{number},PO-{number};PO-{max(number - 1, 0)},DN\n")
    text = "kind,document,item,quantity,unit_price,order_ref,delivery_ref\n" + "".join(rows)
    command = [os.environ["PROGRAM"], "--pay"]
    statement = subprocess.run(command, input=text, text=True, stdout=subprocess.PIPE, check=True, timeout=TIME_LIMIT)
    billed, total = f"{10 * sum(range(count)):,}.00", statement.stdout.splitlines()[0]
    assert total == f"{count:,} invoices: billed {billed}, pay {billed}, hold 0.00", total


def check_mostly_paid(unpaid_count):
    """With no references, any invoice could be for any goods. So what's left to pay for is just
    what arrived, less what the paid invoices bill."""
    rows = [row.strip().split(",") for row in generate(line_count=5000, orders_a_day=1, referenced=0)[0]]
    paid = [row for row in rows if row[0] == "invoice"][:-unpaid_count]
    due = sum(int(row[3]) for row in rows if row[0] == "delivery") - sum(int(row[3]) for row in paid)
    text = "kind,document,item,quantity,date,order_ref,unit_price,paid\n"
    text += "".join(",".join([*row, "1", "yes" if row in paid else ""]) + "\n" for row in rows)
    command = [os.environ["PROGRAM"], "--pay"]
    statement = subprocess.run(command, input=text, text=True, stdout=subprocess.PIPE, check=True, timeout=TIME_LIMIT)
    total = statement.stdout.splitlines()[0]
    assert total.startswith(f"{unpaid_count} invoices: ") and f" pay {due:,}.00," in total, (total, due)


check(orders_a_day=1, referenced=0)
check(orders_a_day=1, referenced=0.5)
check(orders_a_day=10, referenced=0.2)
check(orders_a_day=3, referenced=0.9)
check_one_delivery(count=3000)
check_mostly_paid(unpaid_count=80)
