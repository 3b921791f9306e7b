// Locks units, and loads what's known of them for the rules to work on. That includes other
// dealers' records, so a handler has to choose what it shows.
import json { Json }
import sql { Row }
import time { Date }
import server/db { Tx }
import ./access
import ./assessment { Unit }
import ./history { Change, Movement, Purchase }
import ./pricing { Credit }
import ./values { Code, Price }

pub type Kind = shipment | sale | customer_return | manufacturer_return | transfer
pub Kind is Json
pub Kind is Row

// A movement as it's stored. Which of the optional fields it has depends on its kind.
pub data Entry is Json, Row {
  kind: Kind,
  dealer_id: Int,
  day: Date,
  to_dealer_id: Int? = none,
  arrives_on: Date? = none,
  product_id: Int? = none,
  unit_price: Price? = none,
}

fn Entry.change(self, id: Int) -> Change? {
  match @kind {
    :shipment => {
      (product_id, price) = (try @product_id, try @unit_price)
      :shipment(Purchase { shipment_id: id, product_id, shipped_on: @day, price }, try @arrives_on)
    }
    :sale => :sale
    :customer_return => :customer_return
    :manufacturer_return => :manufacturer_return
    :transfer => :transfer(try @to_dealer_id, try @arrives_on)
  }
}

// Changes to one unit take turns, so what's read of these after this stays true until the commit.
// Call it once, with all of them. They're locked in order, so that two changes can't deadlock.
pub fn lock(edit tx: Tx, serials: [Code]) {
  // `do update` locks a row that's already there, even though it changes none.
  tx.execute("""
    insert into {access.unit_locks()} (serial) select unnest({serials}::text[]) collate "C" order by 1
    on conflict (serial) do update set serial = excluded.serial where false
    """)
}

const movements_per_batch = 5000

// Splits units into groups to load and replay in turn, so that no pile of reports uses up a
// request's memory, or leaves its transaction idle for too long. Ordinary units all fit in one.
//
// Dealers decide how many reports a unit has, and mustn't be able to stop a take-back. So that goes
// by these, and so does the movement or the claim that its request replies with. Other requests
// load all of their units at once, since they leave no wrong credit standing if they fail.
// README.md gives the size at which they do.
pub fn batches(edit tx: Tx, serials: [Code]) -> List<[Code]> {
  claim if succeeds {
    every serial in serials {
      any batch in result { batch.has(serial) }
    }
  }

  claim if succeeds {
    every batch in result {
      every serial in batch { serials.has(serial) }
    }
  }

  serials.chunks(batch_size(edit tx, serials)).list()
}

fn batch_size(edit tx: Tx, serials: [Code]) -> Int {
  if serials.size == 1 { return 1 }  // Most reports are of one unit, and needn't wait to ask.

  longest = tx.one<Int>("""
    select count(*) from {access.movement_units()} where serial = any({serials})
    group by serial order by 1 desc limit 1
    """)
  movements_per_batch.ceil_div(longest else 1)
}

data MovementRow is Row { serial: Code, id: Int, entry: Entry }
data CreditRow is Row { serial: Code, credit: Credit }

// Returns a unit for each serial number, in order, even if nothing is known of it. See `batches`
// for how many to ask for at once.
pub fn load(edit tx: Tx, serials: [Code]) -> List<Unit> {
  var units = Map.of(serials, serial => (serial, Unit { serial }))
  movements = tx.all<MovementRow>("""
    select serial, id, kind, dealer_id, day, to_dealer_id, arrives_on, product_id, unit_price
    from {access.movement_units()} join {access.valid_movements()} on id = movement_id
    where serial = any({serials})
    """)

  for MovementRow { serial, id, entry } in movements {
    change = entry.change(id) else panic("the table checks that a kind has its fields")
    edit unit = units.get(serial) else panic("only these serial numbers were asked for")
    unit.movements.push(Movement { id, dealer_id: entry.dealer_id, day: entry.day, change })
  }

  credits = tx.all<CreditRow>("""
    select serial, id, dealer_id, claim_id, shipment_id, cut_id, cut_day, cut_price, amount
    from {access.all_credits()} where serial = any({serials}) and taken_back_at is null
    """)

  for CreditRow { serial, credit } in credits {
    edit unit = units.get(serial) else panic("only these serial numbers were asked for")
    unit.credits.push(credit)
  }

  units.values()
}
