const rates = Rates {
  reused: 0,
  repeated: 0.0125,
  review: 0.03,
  near_95: 0.04,
  near_85: 0.07,
  near_75: 0.09,
  new_text: 0.14,
}

fn repeat_of(words: Size) -> WorkItem { WorkItem { task: :repeat(0), band: :repeated, words } }

test "every band is listed with its own rate, even if it's empty" {
  charges = itemize([], rates) else panic("no work costs nothing")
  expect charges.map(charge => charge.rate) == [0, 0.0125, 0.03, 0.04, 0.07, 0.09, 0.14, 0]
  expect total(charges) == 0
}

test "a band is rounded once, and not line by line" {
  charge = charge_for(:repeated, [repeat_of(1), repeat_of(1)], rates)
  expect charge == Charge { band: :repeated, lines: 2, words: 2, rate: 0.0125, amount: 0.03 }
}

test "an amount or a total that's too large is refused" {
  dear = Rates { ..rates, repeated: Rate.units(Int.max_value()) }
  expect itemize([repeat_of(101)], dear) is none

  largest = charge_for(:repeated, [repeat_of(100)], dear) else panic("that just fits")
  expect total([largest]) == largest.amount and total([largest, largest]) is none
}
