#!/usr/bin/env python3
# Runs the built program on two orders with very many amendments. An argument sets how many of each
# kind there are.
import os
import subprocess
import sys
from datetime import datetime, timedelta

count = int(sys.argv[1]) if len(sys.argv) > 1 else 30_000
numbers = range(1, count + 1)


def message(kind, beginning, date, rest):
    body = [beginning, f"DTM+137:{date}", "NAD+BY+SHOP", "NAD+SU+DEPOT", *rest]
    return "'".join([f"UNH+1+{kind}", *body, f"UNT+{len(body) + 2}+1'"])


def line(number, action, bottles):
    return [f"LIN+{number}+{action}+COLA", f"QTY+21:{bottles}"]


def second(n):
    return f"{datetime(2027, 1, 6) + timedelta(seconds=n):%Y%m%d%H%M%S}:204"


# Each line of PO1 is cut by a change of its own, all with one date and no time. PO2 is canceled and
# reopened again and again, each time with a new line.
messages = [
    message("ORDERS", "BGM+220+PO1+9", "20270104:102", [s for n in numbers for s in line(n, "", 9)]),
    message("DESADV", "BGM+351+DN1+9", "20270105:102", ["LIN+1++COLA", f"QTY+12:{count}"]),
]
for n in reversed(numbers):
    messages += [
        message("ORDCHG", f"BGM+230+CH{n}+4", "20270105:102", ["RFF+ON:PO1", *line(n, 3, 3)]),
        message("ORDERS", "BGM+220+PO2+1", second(2 * n), []),
        message("ORDERS", "BGM+220+PO2+5", second(2 * n + 1), line(n, "", n)),
    ]

with open("batch.edi", "w") as batch:
    batch.write(f"UNB+UNOC:3+SHOP+DEPOT+270104:0900+1'{''.join(messages)}UNZ+{len(messages)}+1'")
with open("products.csv", "w") as table:
    table.write("code,name,kind,bottles_per_case,cases_per_pallet\nCOLA,Cola,drink,6,80\n")

command = [os.environ["PROGRAM"], "-p", "products.csv", "-o", "out", "batch.edi"]
report = subprocess.run(command, check=True, stdout=subprocess.PIPE, text=True).stdout.splitlines()
assert report[-1] == f"2 orders, 2 short, {3 * count} bottles owed", report[-1]
assert sum(row.startswith("PO") for row in report) == 3 * count
