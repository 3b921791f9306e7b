#!/usr/bin/env python3
"""Takes back the credits of 1,000 units at the first try, while another dealer keeps reporting."""
import time
from concurrent.futures import ThreadPoolExecutor, wait

from api import Dealer, add_product, two_copies, void


def take_back_beside_reports(name, months, take_back):
    ann, gus, product = Dealer("ann"), Dealer("gus"), add_product(name)
    anns, others = ([f"{name}-{who}{at}" for at in range(1000)] for who in "AG")
    shipment = ann.ship(product, 500, anns, "2024-12-01")
    ann.collect_monthly(product, anns, months)
    assert ann.balance() == months * 10_000
    gus.ship(product, 500, others, "2024-12-01")

    with ThreadPoolExecutor(1) as pool:
        began = time.monotonic()
        taking = pool.submit(take_back, ann, anns, shipment)
        while wait([taking], timeout=0.2).not_done:
            gus.report("sale", "2026-12-20", [others.pop()], len(others) % 2)

    print(f"{name}: {time.monotonic() - began:.1f} s, beside {1000 - len(others)} reports")
    assert len(taking.result()["taken_back"]) == months * 1000 and ann.balance() == 0


with two_copies():
    take_back_beside_reports("SALE", 18, lambda ann, units, _: ann.sale_by_staff("2024-12-20", units))
    take_back_beside_reports("VOID", 24, lambda _, __, shipment: void(shipment))
