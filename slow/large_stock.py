#!/usr/bin/env python3
"""Reads a large dealer's stock for each product, often enough for Postgres to change its plans."""
import sys
import time
from pathlib import Path

sys.path.append(str(Path(__file__).parent.parent / "test"))
from api import Dealer, add_product, need_psql, ok, sql, two_copies


def add_stock(ann, others, products):
    """600 shipments of 1,000 units, of which nine in ten are sold, each in a report of its own."""
    for at in range(600):
        dealer = ann if at % 5 < 2 else others[at % 49]
        serials = [f"U{at:04}-{unit:04}" for unit in range(1000)]
        dealer.ship(products[at // 5 % 10], 500, serials, "2025-01-02")

    sql("""
        with sold as (
          insert into movement (kind, dealer_id, day, reference, recorded_by)
          select 'sale', dealer_id, '2025-06-01', serial, dealer_id
          from movement_unit join movement on id = movement_id where serial not like '%0'
          order by serial returning reference, id
        )
        insert into movement_unit select * from sold;
        vacuum analyze movement, movement_unit
        """)


def read_stock(dealer, more=""):
    serials, after = [], ""
    while after is not None:
        began = time.monotonic()
        page = ok(dealer.token, f"/dealers/{dealer.id}/stock?day=2026-06-01{more}&after={after}")
        seconds = time.monotonic() - began
        assert seconds < 5, (more, seconds)
        serials += [item["serial"] for item in page["items"]]
        after = page.get("next")
    return serials


need_psql()
with two_copies():
    ann, others = Dealer("ann"), [Dealer("other") for _ in range(49)]
    products = [add_product(f"P{at}") for at in range(10)]
    add_stock(ann, others, products)
    whole = read_stock(ann)
    assert len(whole) == 24_000
    for at, product in 2 * list(enumerate(products)):
        listed = read_stock(ann, f"&product_id={product}")
        assert len(listed) == 2400
        assert listed == [serial for serial in whole if int(serial[1:5]) // 5 % 10 == at]

# Which plan a connection uses depends on what it was asked before. So try each, on every kind of
# list: of a large, a small and an empty stock, whole, for a product and for one that has no units.
for mode in ["force_generic_plan", "force_custom_plan"]:
    sql(f"alter role current_user set plan_cache_mode = {mode}")
    with two_copies():
        for dealer in [ann, others[2], Dealer("new")]:
            parts = [read_stock(dealer, f"&product_id={product}") for product in products + [99]]
            assert sorted(sum(parts, [])) == read_stock(dealer)
sql("alter role current_user reset plan_cache_mode")
