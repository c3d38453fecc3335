#!/usr/bin/env python3
# Runs the built program on a large batch, in which one buyer orders the same products again and
# again. An argument sets the number of orders.
import os
import subprocess
import sys

order_count = int(sys.argv[1]) if len(sys.argv) > 1 else 1000
products = range(1, 101)


def message(kind, beginning, lines):
    body = [beginning, "DTM+137:20270104:102", "NAD+BY+SHOP", "NAD+SU+DEPOT", *lines]
    return "'".join([f"UNH+1+{kind}", *body, f"UNT+{len(body) + 2}+1'"])


def lines(quantity, reference=lambda line: [], prefix="P"):
    return [s for n in products for s in [f"LIN+{n}++{prefix}{n}", f"QTY+{quantity}", *reference(n)]]


# Each line is for 60 bottles. 30 come by name, and 24 on a replacement that names no order.
# Every other one of those gives the cases' codes.
messages = []
for n in range(order_count):
    replacement = lines("12:4", prefix="C") if n % 2 else lines("12:4:CS")
    messages += [
        message("ORDERS", f"BGM+220+PO{n:06}+9", lines("21:10:CS")),
        message("DESADV", f"BGM+351+A{n}+9", lines("12:30", lambda line: [f"RFF+ON:PO{n:06}:{line}"])),
        message("DESADV", f"BGM+351+B{n}+9", lines("12:1:PF")),
        message("DESADV", f"BGM+351+B{n}+5", replacement),
    ]

with open("batch.edi", "w") as batch:
    batch.write(f"UNB+UNOC:3+SHOP+DEPOT+270104:0900+1'{''.join(messages)}UNZ+{len(messages)}+1'")
with open("products.csv", "w") as table:
    table.write("code,name,kind,bottles_per_case,cases_per_pallet,case_code\n")
    table.writelines(f"P{n},Drink {n},drink,6,80,C{n}\n" for n in products)

command = [os.environ["PROGRAM"], "-p", "products.csv", "-o", "out", "batch.edi"]
report = subprocess.run(command, check=True, stdout=subprocess.PIPE, text=True).stdout
short = order_count - order_count * 24 // 30
summary = report.splitlines()[-1]
assert summary == f"{order_count} orders, {short} short, {order_count * 600} bottles owed", summary
assert len(os.listdir("out")) == order_count
