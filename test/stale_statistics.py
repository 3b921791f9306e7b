#!/usr/bin/env python3
"""Closes a large statement on a connection whose plans were made while the tables were tiny."""
import time
from concurrent.futures import ThreadPoolExecutor

from api import Dealer, add_cut, add_product, need_psql, sql, two_copies

UNITS = 30_000


def add_credits(dealer, shipment, cut):
    """The server isn't asked to, since its other requests would have old plans too."""
    sql(f"""
        insert into movement_unit select 'F' || at, {shipment} from generate_series(0, {UNITS - 1}) at;
        with filed as (
          insert into claim (dealer_id, cut_id, serials, status, decided_at)
          select {dealer.id}, {cut}, array(select 'F' || at from generate_series(first, first + 999) at),
            'approved', now()
          from generate_series(0, {UNITS - 1}, 1000) first returning id, serials
        ), line as (
          insert into claim_line (claim_id, position, serial, amount, explanation, shipment_id)
          select id, position, serial, 20, '', {shipment}
          from filed, unnest(serials) with ordinality as unit (serial, position) returning *
        )
        insert into credit
          (serial, dealer_id, claim_id, shipment_id, unit_price, cut_id, cut_day, cut_price, amount)
        select serial, {dealer.id}, claim_id, {shipment}, 420, {cut}, '2020-05-01', 400, 20 from line
        """)


need_psql()
with two_copies():
    flo, gus, product = Dealer("flo"), Dealer("gus"), add_product("TV")
    cut = add_cut(product, "2020-05-01", 420, 400)
    sql("""
        alter table credit set (autovacuum_enabled = off);
        alter table statement_line set (autovacuum_enabled = off)
        """)
    for turn in range(80):
        if turn == 50:
            sql("analyze credit, statement, statement_line")
        gus.ship(product, 420, [f"G{turn}"])
        gus.collect(cut, [f"G{turn}"], 20)
        assert gus.close(20)[0] == 201

    with ThreadPoolExecutor(1) as pool:
        adding = pool.submit(add_credits, flo, flo.ship(product, 420, ["F"])["id"], cut)
        while not adding.done():  # The server would close a connection that was idle.
            assert gus.close(20)[1]["code"] == "nothing_to_settle"
            time.sleep(0.1)
        adding.result()

    began = time.monotonic()
    status, statement = flo.close(20 * UNITS)
    assert status == 201 and time.monotonic() - began < 10, statement
    assert len(flo.lines(statement)) == UNITS
