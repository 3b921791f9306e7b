// The tables, and the rules that the database keeps about their rows.
import server/db
import server/db_rules
import server/idempotency_sql

pub type Migrations {}

// At startup the server runs any of these that it hasn't run before. To change a table, add a step
// at the end, and never edit one that has run.
pub Migrations is db.Schema {
  steps = [
    // Another app has another id, so neither starts on the other's database.
    db.app_id("40836b4b432459b6"),
    idempotency_sql.create_table,
    db.step(
      "create_account",
      """
        create table account (
          id bigserial primary key,
          name text not null,
          role text not null check (role in ('dealer', 'reviewer', 'admin')),
          token_hash bytea unique);
        insert into account (name, role) values ('admin', 'admin')
        """,
    ),
    db.step(
      "create_catalog",
      """
        create table product (
          id bigserial primary key,
          sku text not null unique,
          name text not null);
        create table price_cut (
          id bigserial primary key,
          product_id bigint not null references product,
          effective_on date not null,
          old_price numeric(12, 2) not null,
          new_price numeric(12, 2) not null check (new_price >= 0 and new_price < old_price),
          shipped_since date check (shipped_since < effective_on));
        create unique index one_cut_a_day on price_cut (product_id, effective_on)
        """,
    ),
    db.step(
      "create_movement",
      """
        create table movement (
          id bigserial primary key,
          kind text not null check (kind in
            ('shipment', 'sale', 'customer_return', 'manufacturer_return', 'transfer')),
          dealer_id bigint not null references account,
          day date not null,
          to_dealer_id bigint references account check (to_dealer_id <> dealer_id),
          arrives_on date check (arrives_on >= day),
          product_id bigint references product,
          unit_price numeric(12, 2) check (unit_price >= 0),
          reference text not null,
          recorded_by bigint not null references account,
          recorded_at timestamptz not null default now(),
          constraint kind_has_its_fields check (
            (to_dealer_id is not null) = (kind = 'transfer')
            and (arrives_on is not null) = (kind in ('shipment', 'transfer'))
            and (product_id is not null) = (kind = 'shipment')
            and (unit_price is not null) = (kind = 'shipment')));
        create unique index recorded_once on movement (dealer_id, kind, reference);
        create index movement_by_dealer on movement (dealer_id, id);
        create index movement_by_receiver on movement (to_dealer_id, id);
        create table movement_unit (
          serial text collate "C" not null,
          movement_id bigint not null references movement,
          primary key (serial, movement_id));
        create index unit_by_movement on movement_unit (movement_id, serial)
        """,
    ),
    db.step(
      "create_claim",
      """
        create table claim (
          id bigserial primary key,
          dealer_id bigint not null references account,
          cut_id bigint not null references price_cut,
          serials text[] not null,
          status text not null default 'pending'
            check (status in ('pending', 'approved', 'rejected')),
          filed_at timestamptz not null default now());
        create index claim_by_dealer on claim (dealer_id, id);
        create index claim_by_cut on claim (cut_id, id);
        create index claim_by_status on claim (status, id)
        """,
    ),
    db.step(
      "create_decision",
      """
        alter table claim
          add decided_by bigint references account,
          add decided_at timestamptz check ((decided_at is null) = (status = 'pending')),
          add note text;
        create table claim_line (
          claim_id bigint not null references claim,
          position integer not null,
          serial text not null,
          amount numeric(12, 2) not null,
          refusal text check ((refusal is null) = (amount > 0)),
          explanation text not null,
          shipment_id bigint references movement,
          unit_price numeric(12, 2),
          net_cost numeric(12, 2),
          in_transit boolean,
          primary key (claim_id, position))
        """,
    ),
    db.step(
      "create_credit",
      """
        create table credit (
          id bigserial primary key,
          serial text collate "C" not null,
          dealer_id bigint not null references account,
          claim_id bigint not null references claim,
          shipment_id bigint not null references movement,
          unit_price numeric(12, 2) not null,
          cut_id bigint not null references price_cut,
          cut_day date not null,
          cut_price numeric(12, 2) not null,
          amount numeric(12, 2) not null check (amount > 0),
          credited_at timestamptz not null default now(),
          taken_back_at timestamptz,
          taken_back_for bigint references movement,
          check ((taken_back_at is null) = (taken_back_for is null)));
        create unique index credited_once on credit (serial, cut_id) where taken_back_at is null;
        create index credit_by_take_back on credit (taken_back_for) where taken_back_for is not null;
        create index credit_by_unit on credit (serial, id);
        create index credit_by_dealer on credit (dealer_id, id);
        create index credit_by_claim on credit (claim_id, id)
        """,
    ),
    // This is no longer in force, since it goes by the price that the credit was worked out from.
    // It's dropped below, where new_credit_keeps_to_price and new_price_keeps_to_credits replace
    // it.
    db_rules.always(
      "credit_keeps_to_price",
      "credit",
      """
        taken_back_at is not null or cut_price <= unit_price - (
          select sum(earlier.amount) from credit earlier
          where earlier.serial = credit.serial and earlier.shipment_id = credit.shipment_id
            and earlier.cut_day <= credit.cut_day and earlier.taken_back_at is null)
        """,
    ),
    // A take-back has no amount of its own, so it can't differ from the credit.
    db_rules.on_update(
      "credit_is_only_taken_back",
      "credit",
      """
        old.taken_back_at is null and new.taken_back_at is not null
          and new.amount = old.amount and new.dealer_id = old.dealer_id and new.serial = old.serial
        """,
    ),
    db_rules.on_delete("credit_is_kept", "credit", "false"),
    db.step(
      "allow_voiding",
      """
        alter table movement
          add voided_by bigint references account,
          add voided_at timestamptz,
          add void_note text;
        drop index recorded_once;
        create unique index recorded_once on movement (dealer_id, kind, reference)
          where voided_at is null
        """,
    ),
    db.step(
      "allow_withdrawing",
      """
        alter table price_cut add withdrawn_at timestamptz;
        drop index one_cut_a_day;
        create unique index one_cut_a_day on price_cut (product_id, effective_on)
          where withdrawn_at is null;
        create index credit_by_cut on credit (cut_id)
        """,
    ),
    // A credit's copies of its terms have to be those of its cut, its shipment, its claim and its
    // line on that claim. The foreign keys also stop those from changing under it, apart from the
    // shipment's price. That can now be corrected, so untie_credit_from_shipment_price takes it out
    // of its key, and credit_has_its_shipments_price checks it when the credit is granted.
    db.step(
      "index_cut_terms",
      "create unique index concurrently if not exists cut_terms on price_cut (id, effective_on, new_price)",
    ),
    db.step(
      "index_shipment_terms",
      "create unique index concurrently if not exists shipment_terms on movement (id, unit_price)",
    ),
    db.step(
      "index_claim_terms",
      "create unique index concurrently if not exists claim_terms on claim (id, dealer_id, cut_id)",
    ),
    db.step(
      "index_line_terms",
      "create unique index concurrently if not exists line_terms on claim_line (claim_id, serial, shipment_id, amount)",
    ),
    db.step(
      "tie_credit_to_its_terms",
      """
        alter table credit
          drop constraint credit_cut_id_fkey,
          drop constraint credit_shipment_id_fkey,
          drop constraint credit_claim_id_fkey,
          add constraint credit_cut_id_fkey foreign key (cut_id, cut_day, cut_price)
            references price_cut (id, effective_on, new_price) not valid,
          add constraint credit_shipment_id_fkey foreign key (shipment_id, unit_price)
            references movement (id, unit_price) not valid,
          add constraint credit_claim_id_fkey foreign key (claim_id, dealer_id, cut_id)
            references claim (id, dealer_id, cut_id) not valid,
          add constraint credit_unit_fkey foreign key (serial, shipment_id)
            references movement_unit (serial, movement_id) not valid,
          add constraint credit_line_fkey foreign key (claim_id, serial, shipment_id, amount)
            references claim_line (claim_id, serial, shipment_id, amount)
            deferrable initially deferred not valid
        """,
    ),
    db.step(
      "check_stored_credits",
      """
        alter table credit
          validate constraint credit_cut_id_fkey,
          validate constraint credit_shipment_id_fkey,
          validate constraint credit_claim_id_fkey,
          validate constraint credit_unit_fkey,
          validate constraint credit_line_fkey
        """,
    ),
    db_rules.on_insert(
      "credit_is_approved_and_covered",
      "credit",
      """
        exists (select 1 from claim where claim.id = new.claim_id and claim.status = 'approved')
          and exists (
            select 1 from movement shipment, price_cut cut
            where shipment.id = new.shipment_id and cut.id = new.cut_id
              and shipment.product_id = cut.product_id and shipment.day < cut.effective_on
              and shipment.voided_at is null and cut.withdrawn_at is null)
        """,
    ),
    // credit_is_only_taken_back holds the other columns.
    db_rules.on_update(
      "credit_keeps_its_terms",
      "credit",
      """
        new.id = old.id and new.claim_id = old.claim_id and new.credited_at = old.credited_at
          and new.shipment_id = old.shipment_id and new.unit_price = old.unit_price
          and new.cut_id = old.cut_id and new.cut_day = old.cut_day and new.cut_price = old.cut_price
        """,
    ),
    // An account has one token, and the first admin's is ADMIN_TOKEN. A stored one would outlast a
    // change to that setting.
    db.step(
      "store_no_token_for_first_admin",
      """
        update account set token_hash = null where id = 1;
        alter table account add constraint first_admin_has_no_stored_token
          check (id <> 1 or token_hash is null)
        """,
    ),
    db.step(
      "allow_reversing",
      """
        alter table claim
          add reversed_by bigint references account,
          add reversed_at timestamptz,
          add reversal_note text,
          drop constraint claim_status_check,
          add constraint claim_status_check
            check (status in ('pending', 'approved', 'rejected', 'reversed')) not valid,
          add constraint reversal_has_its_fields check (
            (reversed_by is not null) = (status = 'reversed')
            and (reversed_at is not null) = (status = 'reversed')
            and (reversal_note is not null) = (status = 'reversed')) not valid
        """,
    ),
    db.step(
      "check_stored_claims",
      """
        alter table claim
          validate constraint claim_status_check,
          validate constraint reversal_has_its_fields
        """,
    ),
    // No credit of a reversed claim stands, and any other claim's is only taken back for a
    // movement.
    db_rules.always(
      "credit_follows_its_claim",
      "claim",
      """
        not exists (
          select 1 from credit
          where credit.claim_id = claim.id and credit.taken_back_for is null
            and (credit.taken_back_at is null) = (claim.status = 'reversed'))
        """,
    ),
    db.step(
      "allow_take_back_by_reversal",
      """
        alter table credit
          drop constraint credit_check,
          add constraint credit_check
            check (taken_back_for is null or taken_back_at is not null) not valid
        """,
    ),
    db.step("check_stored_take_backs", "alter table credit validate constraint credit_check"),
    db.step(
      "index_credit_terms",
      "create unique index concurrently if not exists credit_terms on credit (id, dealer_id, cut_id, amount)",
    ),
    // A line is one entry, which is a credit or its take-back. It's added before its statement,
    // whose sums come from the lines.
    db.step(
      "create_statement",
      """
        create table statement (
          id bigserial primary key,
          dealer_id bigint not null references account,
          number bigint not null,
          brought_forward numeric(20, 2) not null,
          credited numeric(20, 2) not null,
          taken_back numeric(20, 2) not null,
          total numeric(20, 2) not null check (total = brought_forward + credited - taken_back),
          settled numeric(20, 2) not null,
          carried_forward numeric(20, 2) not null,
          closed_by bigint not null references account,
          closed_at timestamptz not null default clock_timestamp(),
          constraint numbered_once unique (dealer_id, number),
          constraint total_is_settled_or_carried check (
            (settled = total and carried_forward = 0)
            or (total < 0 and settled = 0 and carried_forward = total)));
        create table statement_line (
          dealer_id bigint not null,
          number bigint not null,
          credit_id bigint not null,
          kind text not null check (kind in ('credit', 'take_back')),
          cut_id bigint not null,
          amount numeric(12, 2) not null,
          primary key (dealer_id, number, credit_id, kind),
          constraint stated_once unique (kind, credit_id),
          foreign key (dealer_id, number) references statement (dealer_id, number)
            deferrable initially deferred,
          foreign key (credit_id, dealer_id, cut_id, amount)
            references credit (id, dealer_id, cut_id, amount))
        """,
    ),
    db_rules.on_update("statement_is_final", "statement", "false"),
    db_rules.on_delete("statement_is_kept", "statement", "false"),
    db_rules.on_update("statement_line_is_final", "statement_line", "false"),
    db_rules.on_delete("statement_line_is_kept", "statement_line", "false"),
    // Every line has a positive amount, so this also stops one being added to a closed statement.
    db_rules.always(
      "statement_adds_up",
      "statement",
      """
        (credited, taken_back) = (
          select coalesce(sum(line.amount) filter (where line.kind = 'credit'), 0),
            coalesce(sum(line.amount) filter (where line.kind = 'take_back'), 0)
          from statement_line line
          where line.dealer_id = statement.dealer_id and line.number = statement.number)
        """,
    ),
    db_rules.always(
      "statement_follows_the_last",
      "statement",
      """
        (number = 1 and brought_forward = 0) or exists (
          select 1 from statement earlier
          where earlier.dealer_id = statement.dealer_id and earlier.number = statement.number - 1
            and earlier.carried_forward = statement.brought_forward)
        """,
    ),
    db.step(
      "allow_repricing",
      """
        alter table movement
          add first_unit_price numeric(12, 2),
          add repriced_by bigint references account,
          add repriced_at timestamptz,
          add reprice_note text,
          add constraint repricing_has_its_fields check (
            num_nonnulls(first_unit_price, repriced_by, repriced_at, reprice_note) in (0, 4)) not valid
        """,
    ),
    db.step(
      "check_stored_movements",
      "alter table movement validate constraint repricing_has_its_fields",
    ),
    // A report has no price, so this also stops one from being given a first price.
    db_rules.on_update(
      "shipment_keeps_its_first_price",
      "movement",
      """
        coalesce(new.first_unit_price, new.unit_price)
          is not distinct from coalesce(old.first_unit_price, old.unit_price)
        """,
    ),
    // A credit keeps the price that it was worked out from, which its shipment may no longer have.
    // So the two only have to agree when it's granted.
    db_rules.on_insert(
      "credit_has_its_shipments_price",
      "credit",
      "exists (select 1 from movement where movement.id = new.shipment_id and movement.unit_price = new.unit_price)",
    ),
    db.step(
      "index_credit_by_shipment",
      "create index concurrently if not exists credit_by_shipment on credit (shipment_id, serial)",
    ),
    // Only a new credit or a lower price can take a net cost down. These two go by the shipment's
    // price as it then is. One `always` could say both, but it would slow every new movement.
    db_rules.on_insert(
      "new_credit_keeps_to_price",
      "credit",
      """
        not exists (
          select 1 from credit later
          where later.serial = new.serial and later.shipment_id = new.shipment_id
            and later.taken_back_at is null and later.cut_price > new.unit_price - (
              select sum(earlier.amount) from credit earlier
              where earlier.serial = new.serial and earlier.shipment_id = new.shipment_id
                and earlier.cut_day <= later.cut_day and earlier.taken_back_at is null))
        """,
    ),
    db_rules.on_update(
      "new_price_keeps_to_credits",
      "movement",
      """
        new.unit_price is null or new.unit_price >= old.unit_price or not exists (
          select 1 from credit later
          where later.shipment_id = new.id
            and later.taken_back_at is null and later.cut_price > new.unit_price - (
              select sum(earlier.amount) from credit earlier
              where earlier.serial = later.serial and earlier.shipment_id = new.id
                and earlier.cut_day <= later.cut_day and earlier.taken_back_at is null))
        """,
    ),
    // The two rules above replace this one.
    db_rules.drop("credit_keeps_to_price"),
    db.step(
      "untie_credit_from_shipment_price",
      """
        alter table credit
          drop constraint credit_shipment_id_fkey,
          add constraint credit_shipment_id_fkey foreign key (shipment_id) references movement not valid
        """,
    ),
    db.step(
      "check_stored_shipment_ids",
      "alter table credit validate constraint credit_shipment_id_fkey",
    ),
    db.step("drop_shipment_terms", "drop index concurrently if exists shipment_terms"),
    // A row is only there to be locked, and is added the first time that it is.
    db.step("create_unit_lock", `create table unit_lock (serial text collate "C" primary key)`),
  ]
}
