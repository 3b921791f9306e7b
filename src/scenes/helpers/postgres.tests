// What a scene does to the database behind the server's back.
import sql
import tasks
import server/db
import server/test_db
import /src/samples { january }
import /src/values { Price }

// ## Forged rows

pub fn is_refused(statement: sql.Statement) -> Bool {
  with db.Pool = db.new_pool(), db.Db = test_db.of_scene() {
    db.transaction(tx => tx.execute(statement)) catch refusal {
      // Any other failure would be a mistake in the statement.
      expect refusal.code.starts_with("23")
      return true
    }
  }

  false
}

// A credit to write without the server, along with a claim and a line for it. As it stands, it's
// Ann's true credit for A's second cut. The fields that are none agree with the credit's.
pub data Forgery {
  serial: Text = "A",
  dealer_id: Int = 2,
  shipment_id: Int = 1,
  unit_price: Price = 100,
  cut_id: Int = 2,
  cut_day: Int = 20,
  cut_price: Price = 80,
  amount: Price = 10,
  status: Text = "approved",
  claim_dealer_id: Int? = none,
  claim_cut_id: Int? = none,
  line_amount: Price? = none,
}

pub fn Forgery.is_refused(self) -> Bool {
  is_refused("""
    with filed as (
      insert into claim (dealer_id, cut_id, serials, status, decided_at)
      values ({@claim_dealer_id else @dealer_id}, {@claim_cut_id else @cut_id}, array[{@serial}], {@status}, now())
      returning id
    ), line as (
      insert into claim_line (claim_id, position, serial, amount, explanation, shipment_id)
      select id, 0, {@serial}, {@line_amount else @amount}, '', {@shipment_id} from filed
    )
    insert into credit
      (serial, dealer_id, claim_id, shipment_id, unit_price, cut_id, cut_day, cut_price, amount)
    select {@serial}, {@dealer_id}, id, {@shipment_id}, {@unit_price}, {@cut_id}, {january(@cut_day)},
      {@cut_price}, {@amount}
    from filed
    """)
}

// ## Stalled changes

pub type Stalled =
  | take_backs  // One that takes back a credit of unit A waits, as if it had that much work.
  | commits     // A change stops before it saves anything, with its checks made and its locks held.
  | closings    // A closing stops at its last step, with its lines added and its locks held.

// For that long, this holds a lock that those changes need.
pub fn stall(changes: Stalled, duration: Duration) {
  lock: sql.Statement = match changes {
    :take_backs => "select id from credit where taken_back_at is null and serial = 'A' for share"
    :commits => "lock table movement, credit, claim_line in share mode"
    :closings => "lock table statement in share mode"
  }

  with db.Pool = db.new_pool(), db.Db = test_db.of_scene() {
    db.transaction_no_retry(tx => {
      _ = tx.execute_and_count(lock)
      _ = tasks.sleep(duration)
    })
  }
}

// ## Earlier releases

// A claim for A and B was approved, and a late sale of B has taken its credit back.
pub const stored_before_reversals: [Sql; 8] = [
  "insert into account (name, role) values ('ann', 'dealer')",
  "insert into product (sku, name) values ('TV', 'TV')",
  "insert into price_cut (product_id, effective_on, old_price, new_price) values (1, '2026-01-10', 100, 90)",
  """
    insert into movement (kind, dealer_id, day, arrives_on, product_id, unit_price, reference, recorded_by)
    values ('shipment', 2, '2026-01-01', '2026-01-01', 1, 100, 'I', 1),
      ('sale', 2, '2026-01-05', null, null, null, 'S', 2)
    """,
  "insert into movement_unit values ('A', 1), ('B', 1), ('B', 2)",
  """
    insert into claim (dealer_id, cut_id, serials, status, filed_at, decided_by, decided_at)
    values (2, 1, array['A', 'B'], 'approved', '2026-01-11Z', 1, '2026-01-12Z')
    """,
  """
    insert into claim_line (claim_id, position, serial, amount, explanation, shipment_id)
    values (1, 0, 'A', 10, '', 1), (1, 1, 'B', 10, '', 1)
    """,
  """
    insert into credit (serial, dealer_id, claim_id, shipment_id, unit_price, cut_id, cut_day, cut_price,
      amount, taken_back_at, taken_back_for)
    values ('A', 2, 1, 1, 100, 1, '2026-01-10', 90, 10, null, null),
      ('B', 2, 1, 1, 100, 1, '2026-01-10', 90, 10, '2026-01-13Z', 2)
    """,
]
