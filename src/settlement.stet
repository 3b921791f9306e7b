// Works out what a dealer's statement comes to.
import json { Json }
import sql { Row }
import ./values { Money }

// The debt that the last statement left, as a negative amount, and the entries since.
pub data Sums is Json, Row { brought_forward: Money, credited: Money, taken_back: Money }

pub fn Sums.total(self) -> Money { @brought_forward + @credited - @taken_back }

// What becomes of a statement's total. A negative amount is one that the dealer owes.
pub data Outcome is Json, Row { settled: Money, carried_forward: Money }

pub type Verdict = closed(Outcome) | nothing_to_settle | amount_differs

// `seen` is the total that the admin saw. Every entry has a positive amount, so there's an entry
// just if one of those sums isn't 0.
pub fn decide(sums: Sums, seen: Money, does_collect: Bool) -> Verdict {
  spec due = sums.brought_forward + sums.credited - sums.taken_back
  spec is_idle = sums.credited == 0 and sums.taken_back == 0 and not (does_collect and due < 0)

  claim result
    == if is_idle {
      :nothing_to_settle
    } else if seen != due {
      :amount_differs
    } else if due >= 0 or does_collect {
      :closed(Outcome { settled: due, carried_forward: 0 })
    } else {
      :closed(Outcome { settled: 0, carried_forward: due })
    }

  // No money is lost or made up, none that's owed to a dealer is held back, and a dealer is only
  // billed if the admin asks for that.
  claim if result is :closed(outcome) {
    outcome.settled + outcome.carried_forward == due
      and outcome.carried_forward <= 0
      and (outcome.settled >= 0 or does_collect)
  }

  // A dealer is only ever paid or billed the amount that the admin saw.
  claim if result is :closed(outcome) { outcome.settled == 0 or outcome.settled == seen }

  has_entries = sums.credited != 0 or sums.taken_back != 0
  total = sums.total()
  if not has_entries and not (does_collect and total < 0) { return :nothing_to_settle }
  if total != seen { return :amount_differs }
  if total < 0 and not does_collect {
    return :closed(Outcome { settled: 0, carried_forward: total })
  }

  :closed(Outcome { settled: total, carried_forward: 0 })
}
