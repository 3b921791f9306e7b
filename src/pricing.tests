import ./samples

// Credits a unit for each cut in turn, and returns the amounts.
fn amounts(paid: Price, cuts: [Cut]) -> List<Price> {
  var credits = List<Credit>()
  cuts.map(cut => {
    due = amount_due(paid, credits, cut)
    if due > 0 { credits.push(samples.credit(cut, due)) }
    due
  })
}

fn to_90() -> Cut { samples.cut(1, 10, 100, 90) }
fn to_80() -> Cut { samples.cut(2, 20, 90, 80) }

test "each cut is worth its own drop, whichever is claimed first" {
  expect amounts(100, [to_90(), to_80()]) == [10, 10]
  expect amounts(100, [to_80(), to_90()]) == [10, 10]
  expect amounts(120, [to_90(), to_80()]) == [10, 10]
}

test "a unit that was bought at a discount earns only what's left" {
  expect amounts(94.50, [to_90(), to_80()]) == [4.50, 10]
  expect amounts(94.50, [to_80(), to_90()]) == [10, 4.50]
  expect amounts(85, [to_90(), to_80()]) == [0, 5]
  expect amounts(80, [to_90(), to_80()]) == [0, 0]
  expect amounts(0, [to_90()]) == [0]
}

test "a price that rises and is cut again isn't credited twice" {
  again = samples.cut(3, 30, 110, 95)
  expect amounts(100, [to_90(), again]) == [10, 0]
  expect amounts(100, [again, to_90()]) == [5, 0]
}

test "cuts whose ranges overlap stop at the newest price" {
  overlapping = samples.cut(2, 20, 95, 80)
  expect amounts(100, [to_90(), overlapping]) == [10, 10]
  expect amounts(100, [overlapping, to_90()]) == [15, 5]
}

test "a credit is excessive if, with the earlier ones, it goes below its own cut's price" {
  (first, second) = (samples.credit(to_90(), 4.50), samples.credit(to_80(), 10))
  expect excessive(0, []).is_empty() and excessive(94.50, [second, first]).is_empty()
  expect excessive(94.49, [second, first]) == [second, first]
  expect excessive(90, [second]).is_empty() and excessive(89.99, [second]) == [second]

  // The newest cut alone would allow 84.50.
  expect excessive(90, [first, samples.credit(samples.cut(3, 30, 80, 70), 10)]) == [first]
}
