// Short ways to write a unit's records in a test. A day that's just a number is one of
// January, and the year is 2026.
import time { Date }
import ./history { Change, Movement, Purchase }
import ./pricing { Credit, Cut }
import ./values { Price }

pub const ann = 1
pub const bo = 2
pub const cy = 3

pub const product_id = 1

fn in_2026(month: Int, day: Int) -> Date {
  Date.of(2026, month, day) else panic("2026 has that day")
}

pub fn january(day: Int) -> Date { in_2026(1, day) }
pub fn february(day: Int) -> Date { in_2026(2, day) }
pub fn march(day: Int) -> Date { in_2026(3, day) }
pub fn april(day: Int) -> Date { in_2026(4, day) }
pub fn may(day: Int) -> Date { in_2026(5, day) }

pub fn shipment(id: Int, day: Int, dealer_id: Int, price: Price = 100) -> Movement {
  purchase = Purchase { shipment_id: id, product_id, shipped_on: january(day), price }
  report(id, day, dealer_id, :shipment(purchase, january(day)))
}

pub fn transfer(id: Int, day: Int, from: Int, to: Int) -> Movement {
  report(id, day, from, :transfer(to, january(day)))
}

pub fn report(id: Int, day: Int, dealer_id: Int, change: Change) -> Movement {
  Movement { id, dealer_id, day: january(day), change }
}

pub fn cut(id: Int, day: Int, old_price: Price, new_price: Price) -> Cut {
  Cut { id, product_id, effective_on: january(day), old_price, new_price, shipped_since: none }
}

// It and its claim have the same id as its cut.
pub fn credit(earned: Cut, amount: Price, dealer_id: Int = ann, shipment_id: Int = 1) -> Credit {
  Credit {
    id: earned.id,
    dealer_id,
    claim_id: earned.id,
    shipment_id,
    cut_id: earned.id,
    cut_day: earned.effective_on,
    cut_price: earned.new_price,
    amount,
  }
}
