// Compares the server with a model of what really happened.
//
// Two units move between two dealers and the manufacturer. Some of that is reported late, some
// reports are mistakes that are voided later, the dealers claim whenever they like, and an admin
// reverses some of the claims, corrects prices and closes statements. The server's credits and
// drafts are compared with a model's after every step.
// Whenever a unit's records are complete, the server also has to know who really had it.
import json { Json }
import server/scenarios { Reply }
import /src/main { with_server }
import /src/samples { january }
import /src/units { Kind }
import /src/values { Money, Price }
import ./helpers/api {
  ShownCredit, ShownCut, ShownDraft, ShownLine, User, add_cut, add_product, add_user, admin,
  balance, collect, conflict_code, created_id, cuts_of, drafts, lines_of, movement_body, outcome,
  page_of, post_closing, post_movement, reprice, reverse_claim, stock_items, totals, void,
}

with main

type Which = Int where 0 <= it <= 1
type WhichCut = Int where 0 <= it <= 2
type Act = pass_on | sell | send_back

table Deal   | price: Price {
  listed     | 100
  discounted | 93
  dear       | 120
  cheap      | 85
}

data Move { unit: Which, act: Act, deal: Deal, is_same_day: Bool, is_late: Bool }
data Mistake { unit: Which, dealer: Which, kind: Kind, cut: WhichCut }

type Event =
  | move([Move; 4])  // Several, so that a unit gets far enough between claims.
  | file_all(cut: WhichCut)
  | report_latest
  | make_mistake(Mistake)
  | void_oldest
  | reverse_one(pick: u8)

const true_serials: [Str; 2] = ["A", "D"]
const cut_days: [Int; 3] = [3, 5, 7]

// Each shipment is entered with its own price, so that says which one a unit is held from.
data Holder { dealer: Which, paid: Price }

data TrueUnit {
  holder: Holder? = none,
  is_sold: Bool = false,
  day: Int = 1,
  shipped_on: Int = 0,
  moves: Int = 0,
  holders: [Holder?; 3] = [none; 3],  // Who had it in stock when each cut's day began.
}

data Happening { unit: Which, kind: Kind, day: Int, holder: Holder }

// A sold unit can only come back, and one that's at the manufacturer can only be shipped.
fn TrueUnit.move(edit self, move: Move, price: Price) -> Happening {
  // Records can't say which of two shipments on one day was first.
  if not move.is_same_day or (@holder is none and @shipped_on == @day) { @day += 1 }
  @moves += 1
  by = @holder else Holder { dealer: Int(move.act is :sell), paid: price }
  kind: Kind = if @holder is none {
    :shipment
  } else if @is_sold {
    :customer_return
  } else {
    match move.act {
      :pass_on => :transfer
      :sell => :sale
      :send_back => :manufacturer_return
    }
  }

  if kind is :shipment { @shipped_on = @day }
  @is_sold = kind is :sale
  @holder = match kind {
    :transfer => Holder { ..by, dealer: 1 - by.dealer }
    :manufacturer_return => none
    :shipment | :sale | :customer_return => by
  }

  for cut, cut_day in cut_days {
    if @day < cut_day {
      @holders[cut] = if @is_sold { none } else { @holder }
    }
  }

  Happening { unit: move.unit, kind, day: @day, holder: by }
}

data TrueCredit {
  claim_id: Int,
  unit: Which,
  cut: WhichCut,
  holder: Holder,
  amount: Money,
  stands: Bool = true,
  taken_back_for: Int? = none,
  statement: Int? = none,  // The number of the one that it's on.
  is_take_back_stated: Bool = false,
}

data TrueAccount { statements: Int = 0, settled: Money = 0, carried_forward: Money = 0 }
data TrueClosing { dealer: Which, does_collect: Bool }

// No two have the same price now, either.
data TrueShipment { id: Int, unit: Which, entered_at: Price, price: Price }
data TrueRepricing { pick: u8, deal: Deal }

data World {
  dealers: [User; 2],
  prices: [(Price, Price); 3],  // Each cut's old and new price.
  truth: [TrueUnit; 2] = [TrueUnit {}, TrueUnit {}],
  late: List<Happening> = [],
  mistakes: List<(Which, Int)> = [],   // Each has its unit and its movement's id.
  shipments: List<TrueShipment> = [],  // Those that are recorded, and not voided.
  credits: List<TrueCredit> = [],
  claims_filed: Int = 0,
  reversed_ids: List<Int> = [],
  accounts: [TrueAccount; 2] = [TrueAccount {}, TrueAccount {}],
  closed: List<(Reply, List<ShownLine>)> = [],
  // By unit and cut, as the server's stock lists have it.
  found: [[Holder?; 3]; 2] = [[none; 3]; 2],
  counter: Int = 0,
}

fn World.new_price(edit self, deal: Deal) -> Price {
  @counter += 1
  cent: Money = 0.01
  deal.price + cent * @counter
}

fn World.send(edit self, happening: Happening) -> Int {
  Happening { unit, kind, day, holder } = happening
  @counter += 1
  body = movement_body(january(day), [true_serials[unit]], reference: "{@counter}")
  var by = @dealers[holder.dealer]
  other = @dealers[1 - holder.dealer]

  // Only staff can record a customer's return from before a cut that its dealer has a credit for.
  is_under_credit = kind is :customer_return and @credits.any(credit => {
    credit.stands
      and credit.unit == unit
      and credit.holder.dealer == holder.dealer
      and cut_days[credit.cut] > day
  })

  if is_under_credit {
    expect conflict_code(post_movement(kind, body, by, other, holder.paid)) == "return_under_credit"
    by = by.through(admin())
  }

  id = created_id(post_movement(kind, body, by, other, holder.paid))
  if kind is :shipment {
    @shipments.push(TrueShipment { id, unit, entered_at: holder.paid, price: holder.paid })
  }

  id
}

// The unit's records have changed, so any credit that isn't its holder's is taken back.
fn World.settle(edit self, unit: Which, movement_id: Int) {
  for cut, day in cut_days {
    var holders = List<Holder>()
    for at, dealer in @dealers {
      for item in stock_items(dealer, january(day)) {
        if item.serial == true_serials[unit] {
          from = @shipments.first_where(each => each.price == item.unit_price)
            else panic("the stock has a price that no shipment has")
          holders.push(Holder { dealer: at, paid: from.entered_at })
        }
      }
    }

    expect holders.size <= 1
    @found[unit][cut] = holders.first()
  }

  if not @late.any(each => each.unit == unit) and not @mistakes.any(each => each.0 == unit) {
    expect @found[unit] == @truth[unit].holders
  }

  for edit credit in @credits {
    if credit.stands and @found[credit.unit][credit.cut] != credit.holder {
      credit.stands = false
      credit.taken_back_for = movement_id
    }
  }
}

// The cut's whole drop, or else the most that leaves the unit at this and each later credited
// price.
fn World.due(self, unit: Which, cut: WhichCut, paid: Price) -> Money {
  standing = @credits.filter(each => each.unit == unit and each.holder.paid == paid and each.stands)
  if standing.any(each => each.cut == cut) { return 0 }

  shipment = @shipments.first_where(each => each.entered_at == paid) else panic("it's held")
  var due = @prices[cut].0 - @prices[cut].1
  for later in cut..3 {
    if later == cut or standing.any(each => each.cut == later) {
      given = standing.filter(each => each.cut <= later).sum(each => each.amount)
      due = min(due, shipment.price - given - @prices[later].1)
    }
  }

  max(due, 0)
}

fn World.file_all(edit self, cut: WhichCut) {
  for at in 0..2 {
    @claims_filed += 1
    var total: Money = 0
    for unit in 0..2 {
      holder = @found[unit][cut] else continue
      amount = @due(unit, cut, holder.paid)
      if holder.dealer == at and amount > 0 {
        @credits.push(TrueCredit { claim_id: @claims_filed, unit, cut, holder, amount })
        total += amount
      }
    }

    _ = collect(@dealers[at], cut + 1, true_serials, total)
  }
}

// It picks among the claims that were paid something, whether or not that still stands.
fn World.reverse_one(edit self, pick: Size) {
  if @credits.is_empty() { return }

  id = @credits[pick % @credits.size].claim_id
  expect reverse_claim(admin(), id).status() == if @reversed_ids.has(id) { 409 } else { 200 }
  @reversed_ids.push(id)
  for edit credit in @credits {
    if credit.claim_id == id { credit.stands = false }
  }
}

// It's refused just if the unit's credits, taken in order, would go below one of their cuts'
// prices.
fn World.reprice(edit self, repricing: TrueRepricing) {
  at = repricing.pick % @shipments.size
  TrueShipment { id, unit, entered_at, .. } = @shipments[at]
  price = @new_price(repricing.deal)
  var cost: Money = price, is_too_low = false
  for cut in 0..3 {
    for credit in @credits {
      if credit.stands and credit.holder.paid == entered_at and credit.cut == cut {
        cost -= credit.amount
        if cost < @prices[cut].1 { is_too_low = true }
      }
    }
  }

  reply = reprice(admin(), id, price)
  if is_too_low {
    expect conflict_code(reply) == "credits_exceed_price"
  } else {
    expect reply.json_at("first_unit_price") == entered_at.text()
    @shipments[at].price = price
  }

  // Each unit is still held by the same dealer, from the same shipment.
  found = @found
  @settle(unit, id)
  expect @found == found
}

// The lines that the dealer's next statement would have.
fn World.open_entries(self, dealer: Which) -> List<ShownLine> {
  var lines = List<ShownLine>()
  for at, credit in @credits {
    if credit.holder.dealer != dealer { continue }

    line = ShownLine {
      credit_id: at + 1,
      serial: true_serials[credit.unit],
      claim_id: credit.claim_id,
      cut_id: credit.cut + 1,
      amount: credit.amount,
    }

    if credit.statement is none { lines.push(line) }
    if not credit.stands and not credit.is_take_back_stated {
      number = credit.statement else (@accounts[dealer].statements + 1)
      lines.push(line.taken_back(number, credit.taken_back_for))
    }
  }

  lines
}

fn sum_of(kind: Str, lines: [ShownLine]) -> Money {
  lines.filter(line => line.kind == kind).sum(line => line.amount)
}

fn World.draft(self, dealer: Which) -> ShownDraft? {
  (lines, brought_forward) = (@open_entries(dealer), @accounts[dealer].carried_forward)
  if lines.is_empty() and brought_forward == 0 { return none }

  (credited, taken_back) = (sum_of("credit", lines), sum_of("take_back", lines))
  total = brought_forward + credited - taken_back
  ShownDraft { dealer_id: @dealers[dealer].id, brought_forward, credited, taken_back, total }
}

fn World.close(edit self, closing: TrueClosing) {
  TrueClosing { dealer, does_collect } = closing
  (lines, draft) = (@open_entries(dealer), @draft(dealer))
  total = draft?.total else 0
  reply = post_closing(admin(), @dealers[dealer], total, does_collect)
  if lines.is_empty() and not (does_collect and total < 0) {
    expect conflict_code(reply) == "nothing_to_settle"
    return
  }

  number = @accounts[dealer].statements + 1
  settled = if does_collect { total } else { max(total, 0) }
  expect some(json.decode<ShownDraft>(reply.body)) == draft
  expect outcome(reply) == (number, settled.text(), (total - settled).text())
  expect cuts_of(reply) == [1, 2, 3].filter_map(cut_id => {
    of_cut = lines.filter(line => line.cut_id == cut_id)
    if of_cut.is_empty() { return none }
    ShownCut { cut_id, credited: sum_of("credit", of_cut), taken_back: sum_of("take_back", of_cut) }
  })

  @closed.push((reply, lines))
  @accounts[dealer] = TrueAccount {
    statements: number,
    settled: @accounts[dealer].settled + settled,
    carried_forward: total - settled,
  }

  for edit credit in @credits {
    if credit.holder.dealer == dealer {
      credit.statement = credit.statement else number
      credit.is_take_back_stated = not credit.stands
    }
  }
}

fn World.move(edit self, move: Move) {
  // This keeps it in January, and within a dealer's quota of reports even with the mistakes.
  if @truth[move.unit].moves == 30 { return }

  happening = @truth[move.unit].move(move, @new_price(move.deal))
  if move.is_late { @late.push(happening) } else { @settle(move.unit, @send(happening)) }
}

fn World.play(edit self, event: Event) {
  match event {
    :move(moves) => for move in moves { @move(move) }
    :file_all(cut) => @file_all(cut)
    :report_latest => if @late.pop() is some(happening) {
      @settle(happening.unit, @send(happening))
    }
    :make_mistake(Mistake { unit, dealer, kind, cut }) => {
      holder = Holder { dealer, paid: @new_price(:listed) }
      id = @send(Happening { unit, kind, day: cut_days[cut] - 1, holder })
      @mistakes.push((unit, id))
      @settle(unit, id)
    }
    :void_oldest => if not @mistakes.is_empty() {
      (unit, id) = @mistakes.remove(0)
      expect void(admin(), id).status() == 200
      @shipments.retain(each => each.id != id)
      @settle(unit, id)
    }
    :reverse_one(pick) => @reverse_one(pick)
  }

  expect drafts(admin()) == [@draft(0), @draft(1)].filter_map(draft => draft)
  listed = admin().get("/credits")
  expect page_of<TakeBack>(listed).items.map(item => item.taken_back_at is none)
    == @credits.map(credit => credit.stands)
  expect page_of<ShownCredit>(listed).items == @credits.map(credit => ShownCredit {
    claim_id: credit.claim_id,
    serial: true_serials[credit.unit],
    dealer_id: @dealers[credit.holder.dealer].id,
    cut_id: credit.cut + 1,
    amount: credit.amount,
    taken_back_for: credit.taken_back_for,
  })
}

data TakeBack is Json { taken_back_at: Moment? }

const falling: [(Price, Price); 3] = [(100, 90), (90, 80), (80, 70)]
const rising_between: [(Price, Price); 3] = [(100, 90), (110, 95), (95, 80)]

test "credits end up with whoever really had the stock" (
  deals: [Deal; 2],
  events: [Event; 24],
  repricings: [TrueRepricing?; 24],
  closings: [TrueClosing?; 24],
  does_rise: Bool,
) {
  set_time_limit(10m)
  with_server(() => {
    var world = World {
      dealers: [add_user("ann"), add_user("bo")],
      prices: if does_rise { rising_between } else { falling },
    }

    _ = add_product()
    for cut, (old_price, new_price) in world.prices {
      _ = add_cut(january(cut_days[cut]), old_price, new_price)
    }

    for unit, deal in deals {
      world.move(Move { unit, act: :pass_on, deal, is_same_day: true, is_late: false })
    }

    for at, event in events {
      if repricings[at] is some(repricing) { world.reprice(repricing) }
      world.play(event)
      if closings[at] is some(closing) { world.close(closing) }
    }

    while not world.late.is_empty() { world.play(:report_latest) }
    while not world.mistakes.is_empty() { world.play(:void_oldest) }
    for cut in 0..3 { world.play(:file_all(cut)) }

    for at, dealer in world.dealers {
      kept = world.credits.filter(credit => credit.holder.dealer == at and credit.stands)
      net = kept.sum(credit => credit.amount)
      expect balance(dealer) == net.text()

      outstanding = drafts(dealer.client).sum(draft => draft.total)
      expect world.accounts[at].settled + outstanding == net
      expect totals(dealer)
        .ends_with("\"settled\":{net - outstanding},\"outstanding\":{outstanding}}")
    }

    for (statement, lines) in world.closed {
      expect admin().get("/statements/{statement.int_at("id")}").body == statement.body
      expect lines_of(statement) == lines
    }
  })
}
