#!/usr/bin/env python3
"""Closes 100,000 entries in time, while another dealer's credits and statements keep changing."""
import time
from concurrent.futures import ThreadPoolExecutor

from api import Dealer, add_cut, add_product, two_copies

with two_copies():
    flo, gus, product = Dealer("flo"), Dealer("gus"), add_product("MANY")
    cut = add_cut(product, "2020-05-01", 420, 400)
    serials = [f"F{at}" for at in range(100_000)]
    for at in range(0, len(serials), 1000):
        flo.ship(product, 420, serials[at : at + 1000])
        flo.collect(cut, serials[at : at + 1000], 20_000)

    with ThreadPoolExecutor(1) as pool:
        began = time.monotonic()
        closing = pool.submit(flo.close, 2_000_000)
        turns = 0
        while not closing.done():
            turns += 1
            gus.ship(product, 420, [f"G{turns}"])
            gus.collect(cut, [f"G{turns}"], 20)
            gus.report("sale", "2020-04-20", [f"G{turns}"], turns % 2)
            assert gus.close(0, turns % 2)[0] == 201
        seconds = time.monotonic() - began

    status, statement = closing.result()
    print(f"100,000 entries closed in {seconds:.1f} s, beside {turns} small closings")
    assert status == 201 and statement["settled"] == 2_000_000, statement
    assert seconds < 10 and turns > 2
    assert [line["serial"] for line in flo.lines(statement)] == serials
    assert flo.drafts() == []
