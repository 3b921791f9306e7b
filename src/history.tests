import random
import ./samples { ann, bo, cy, report, shipment, transfer }

test "a report waits for the late one that explains it" {
  early = [shipment(1, 1, ann), report(2, 9, bo, :sale)]
  expect replay(early).place.in_stock_at(ann) is not none
  expect replay(early).conflicts == [2]

  complete = replay(early + [transfer(3, 5, ann, bo)])
  expect complete.place.sold_by(bo) is not none
  expect complete.conflicts.is_empty()
}

test "a dealer can't move another's unit" {
  change =
    each(Change.sale, :customer_return, :manufacturer_return, :transfer(cy, samples.january(2)))
  replayed = replay([shipment(1, 1, ann), report(2, 2, bo, change)])
  expect replayed.place.in_stock_at(ann) is not none
  expect replayed.conflicts == [2]
}

test "a unit that's shipped again has a new price, even before its return is reported" {
  shipments = [shipment(1, 1, ann), shipment(2, 5, bo, price: 70)]
  expect replay(shipments).place.in_stock_at(bo)?.purchase.price == 70
  expect replay(shipments).conflicts == [2]
  expect replay(shipments + [report(3, 5, ann, :manufacturer_return)]).conflicts.is_empty()
}

expect replay([]).place == :manufacturer

type DealerId = Int where 1 <= it <= 3
type Action = sell | send_back | send_to(DealerId)
data Turn { action: Action, is_next_day: Bool }
type Turns = List<Turn> where it.size <= 30

// A real unit's records, and where it ended.
data Story {
  records: List<Movement> = [shipment(0, 1, ann)],
  dealer_id: Int = ann,
  shipped_on: Int = 1,
  is_sold: Bool = false,
  is_back: Bool = false,
}

// If the manufacturer waits, it never ships a unit on the day that it's sent back.
fn Story.new(turns: Turns, edit rng: random.Rng, does_manufacturer_wait: Bool = false) -> Story {
  var story = Story {}, day = 1
  var ids = List.filled_by(turns.size, at => at + 1)
  rng.shuffle(edit ids)

  for at, turn in turns {
    if turn.is_next_day or (story.is_back and does_manufacturer_wait) { day += 1 }
    story.take_turn(ids[at], day, turn.action)
  }

  story
}

fn Story.take_turn(edit self, id: Int, day: Int, action: Action) {
  if @is_back {
    @dealer_id = if action is :send_to(to) { to } else { ann }
    (@shipped_on, @is_back) = (day, false)
    @records.push(shipment(id, day, @dealer_id))
  } else if @is_sold {
    @is_sold = false
    @records.push(report(id, day, @dealer_id, :customer_return))
  } else if action is :send_to(to) {
    @records.push(transfer(id, day, @dealer_id, to))
    @dealer_id = to
  } else {
    (@is_sold, @is_back) = (action is :sell, action is :send_back)
    @records.push(report(id, day, @dealer_id, if @is_sold { :sale } else { :manufacturer_return }))
  }
}

fn Story.expect_end(self, place: Place) {
  expect (place is :manufacturer) == @is_back and (place is :sold(_)) == @is_sold
  if place is :stock(holding) | :sold(holding) {
    expect holding.dealer_id == @dealer_id

    // If it was shipped twice on that day, the records may fit either order.
    expect holding.purchase.shipped_on == samples.january(@shipped_on)
  }
}

test "a true history is rebuilt, in whatever order it's reported" (turns: Turns, seed: u8) {
  var rng = random.new(seed)
  var story = Story(turns, edit rng)
  rng.shuffle(edit story.records)

  Replay { place, conflicts, .. } = replay(story.records)
  expect conflicts.is_empty()
  story.expect_end(place)
}

test "a unit is followed past unreported returns, and shipments that were entered twice" (
  turns: Turns,
  seed: u8,
) {
  var rng = random.new(seed)
  story = Story(turns, edit rng, does_manufacturer_wait: true)
  if story.is_back { return }  // No shipment has shown that it came back.

  var records = List<Movement>()
  for movement in story.records {
    is_slip = rng.below(2) == 0
    if is_slip and movement.change is :manufacturer_return { continue }
    records.push(movement)
    if is_slip and movement.change is :shipment(_, _) {
      records.push(shipment(movement.id + 100, movement.day.day, movement.dealer_id))
    }
  }

  rng.shuffle(edit records)
  story.expect_end(replay(records).place)
}
