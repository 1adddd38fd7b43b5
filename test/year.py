#!/usr/bin/env python3
"""Runs the built program, $PROGRAM, on a made-up year whose true answers are known.

The channel is on air all day. Each product has a hidden appeal and return rate, and each hour has
a hidden audience. An argument sets the average number of orders in an hour.
"""
import csv
import io
import os
import random
import subprocess
import sys
from collections import Counter
from datetime import datetime, timedelta

ORDERS_PER_HOUR = int(sys.argv[1]) if len(sys.argv) > 1 else 60
FIRST, END = datetime(2025, 1, 1), datetime(2026, 1, 1)
rng = random.Random(1)

appeal = {f"p{n}": rng.uniform(0.7, 1.3) for n in range(200)}
return_rate = {product: rng.uniform(0.02, 0.3) for product in appeal}
regulars = list(appeal)

# The star sells best, but only airs at night. The dud is launched in the last two weeks and sells
# even better, but most of it will come back.
appeal.update(star=8, dud=2)
return_rate.update(star=0.05, dud=0.7)


def product_at(start):
    if start.hour == 3 and rng.random() < 0.2:
        return "star"
    if start.hour == 21 and END - start < timedelta(days=14):
        return "dud"
    return rng.choice(regulars)


def create(name, header):
    file = open(f"{name}.csv", "w")
    print(header, file=file)
    return file


order_count, arrived, to_come = 0, 0, dict.fromkeys(appeal, 0)
with create("margins", "product,margin,return_cost") as margins:
    margins.writelines(f"{product},20000,3000\n" for product in appeal)

with create("schedule", "segment,product,kind,start,end") as schedule, \
        create("orders", "order,product,placed,quantity") as orders, \
        create("returns", "order,returned,quantity") as returns:
    for hour in range(365 * 24):
        start = FIRST + timedelta(hours=hour)
        product, is_night = product_at(start), start.hour < 6
        kind = "rerun" if is_night else "live"
        print(f"s{hour},{product},{kind},{start},{start + timedelta(hours=1)}", file=schedule)
        audience = 0.2 if is_night else 2 if start.hour >= 20 else 1
        sold = [product] * round(ORDERS_PER_HOUR * audience * appeal[product])
        for item in sold + rng.choices(regulars, k=ORDERS_PER_HOUR // 10):
            order_count += 1
            placed = start + timedelta(seconds=rng.randrange(3600))
            print(f"o{order_count},{item},{placed},1", file=orders)
            if rng.random() < return_rate[item]:
                back = placed + timedelta(days=round(rng.triangular(2, 28, 8)))
                if back < END:
                    arrived += 1
                    print(f"o{order_count},{back.date()},1", file=returns)
                else:
                    to_come[item] += 1


def report(view):
    command = [os.environ["PROGRAM"], ".", "--csv", "--show", view]
    output = subprocess.run(command, check=True, stdout=subprocess.PIPE).stdout
    return csv.DictReader(io.StringIO(output.decode("utf-8-sig")))


def expect_near(what, found, truth, share):
    print(f"{what}: {found:.0f} forecast, {truth} in truth")
    assert abs(found - truth) <= share * truth, what


total = list(report("sources"))[-1]
assert int(total["orders"]) == order_count, total
assert int(total["actual_returns"]) == arrived, total
expect_near("all returns to come", float(total["expected_returns"]), sum(to_come.values()), 0.05)

products = list(report("products"))
assert products[0]["product"] == "star", products[0]
assert max(products, key=lambda row: int(row["profit_per_minute"]))["product"] != "dud"
dud = next(row for row in products if row["product"] == "dud")
expect_near("the dud's", float(dud["expected_returns"]), to_come["dud"], 0.1)
assert int(dud["above_slot"]) < 0, dud

# The last segment's tail runs past the last order.
assert sum(1 for _ in report("segments")) == 365 * 24 - 1
assert sum(int(row["expected_profit"]) for row in report("orders")) == int(total["expected_profit"])

# Now every product is on sale in each even week, and each live segment has a fee.
sale_weeks = range(0, 53, 2)
with create("margins", "product,margin,return_cost,from") as margins:
    for week in reversed(range(53)):
        terms = "12000,1000" if week in sale_weeks else "20000,3000"
        start = FIRST + timedelta(weeks=week)
        margins.writelines(f"{product},{terms},{start.date()}\n" for product in appeal)

with open("schedule.csv") as schedule:
    shows = [{**show, "fee": rng.randrange(-10**5, 10**6) if show["kind"] == "live" else 0}
             for show in csv.DictReader(schedule)]
with create("schedule", ",".join(shows[0])) as schedule:
    schedule.writelines(",".join(map(str, show.values())) + "\n" for show in shows)

with open("orders.csv") as orders:
    on_sale = sum((datetime.fromisoformat(order["placed"]) - FIRST).days // 7 in sale_weeks
                  for order in csv.DictReader(orders))
sale_total = list(report("sources"))[-1]
assert int(sale_total["gross_margin"]) == 20000 * order_count - 8000 * on_sale, sale_total
assert sale_total["expected_returns"] == total["expected_returns"], sale_total

paid = Counter()
for show in shows[:-1]:
    paid[show["product"]] += show["fee"]
assert {row["product"]: int(row["fees"]) for row in report("fees")} == dict(paid)

# Now the regulars are joined in fours, each under the code of its last.
main = {product: regulars[at | 3] for at, product in enumerate(regulars)}
with open("margins.csv") as margins:
    header, *rows = margins.read().splitlines()
with create("margins", f"{header},same_as") as margins:
    margins.writelines(f"{row},{main.get(row.split(',')[0], '')}\n" for row in rows)

assert list(report("sources"))[-1] == sale_total
joined = Counter()
for product, fees in paid.items():
    joined[main.get(product, product)] += fees
assert sorted((row["product"], int(row["fees"])) for row in report("fees")) == sorted(joined.items())
