// Works out what a dealer's statement comes to.
import json { Json }
import sql { Row }
import ./values { Money }

// The debt that the last statement left, as a negative amount, and the entries since.
pub data Sums is Json, Row { brought_forward: Money, credited: Money, taken_back: Money }

pub fn Sums.total(self) -> Money { @brought_forward + @credited - @taken_back }

// What becomes of a statement's total. A negative amount is one that the dealer owes.
pub data Outcome is Json, Row { settled: Money, carried_forward: Money }

pub type Verdict = closed(Outcome) | nothing_to_settle | amount_differs

// `seen` is the total that the admin saw. Every entry has a positive amount, so there's an entry
// just if one of those sums isn't 0.
pub fn decide(sums: Sums, seen: Money, does_collect: Bool) -> Verdict {
  has_entries = sums.credited != 0 or sums.taken_back != 0
  total = sums.total()
  if not has_entries and not (does_collect and total < 0) { return :nothing_to_settle }
  if total != seen { return :amount_differs }
  if total < 0 and not does_collect {
    return :closed(Outcome { settled: 0, carried_forward: total })
  }

  :closed(Outcome { settled: total, carried_forward: 0 })
}
