// Turns a work list into a charge for each price band.

part proofs/pricing

import ./work { Band, WorkItem }

// The price of one word.
pub type Rate = Decimal(4)

pub type Money = Decimal(2)

// The price of a word in each band but the one for lines on hold, which is always free.
pub data Rates {
  reused: Rate,
  repeated: Rate,
  review: Rate,
  near_95: Rate,
  near_85: Rate,
  near_75: Rate,
  new_text: Rate,
}

pub fn Rates.of(self, band: Band) -> Rate {
  claim result == @listed()[Int(band)]

  match band {
    :reused => @reused
    :repeated => @repeated
    :review => @review
    :near_95 => @near_95
    :near_85 => @near_85
    :near_75 => @near_75
    :new_text => @new_text
    :on_hold => 0
  }
}

// The rates in the order of the bands, as a rate card lists them, and then 0 for lines on hold.
pub spec fn Rates.listed(self) -> [Rate] {
  [@reused, @repeated, @review, @near_95, @near_85, @near_75, @new_text, 0]
}

// One row of a quote. `amount` is `words` times `rate`, rounded half up to a hundredth.
pub data Charge { band: Band, lines: Size, words: Int, rate: Rate, amount: Money }

const rate_units_per_hundredth = 100

// Returns a charge for every band in order, or none if an amount is too large to hold.
pub fn itemize(items: [WorkItem], rates: Rates) -> List<Charge>? {
  proved require every rate in rates.listed() { rate >= 0 }
  claim if result is some(charges) { is_itemized(charges, items, rates) }
  claim if result is none { is_too_dear(items.sum(item => item.words), rates) }

  var charges = List<Charge>()
  for band in Band.all { charges.push(try charge_for(band, items, rates)) }

  charges
}

fn charge_for(band: Band, items: [WorkItem], rates: Rates) -> Charge? {
  proved require every rate in rates.listed() { rate >= 0 }
  claim if result is some(charge) { charge.band == band and is_right(charge, items, rates) }
  claim if result is none { is_too_dear(items.sum(item => item.words), rates) }

  lines = items.count(item => item.band == band)
  words = items.sum(item => if item.band == band { item.words } else { 0 })
  rate = rates.of(band)
  hundredths = try rate.units.mul_div(words, rate_units_per_hundredth, :half_up)
  Charge { band, lines, words, rate, amount: Money.units(hundredths) }
}

// Adds up the charges, or returns none if the sum is too large to hold.
pub fn total(charges: [Charge]) -> Money? {
  claim if result is some(sum) { sum == charges.sum(charge => charge.amount) }
  claim if result is none and (every charge in charges { charge.amount >= 0 }) {
    charges.sum(charge => charge.amount.units) > Int.max_value()
  }

  var sum: Money = 0
  for charge in charges { sum = try sum.checked_add(charge.amount) }
  sum
}

pub spec fn is_itemized(charges: [Charge], items: [WorkItem], rates: Rates) -> Bool {
  charges.size == Band.all.size and every at, charge in charges {
    charge.band == Band.all[at] and is_right(charge, items, rates)
  }
}

pub spec fn is_right(charge: Charge, items: [WorkItem], rates: Rates) -> Bool {
  rounded_by = charge.amount.units * 100 - charge.words * charge.rate.units
  charge.lines == items.count(item => item.band == charge.band)
    and charge.words == words_in(charge.band, items)
    and charge.rate == rates.listed()[Int(charge.band)]
    and -50 < rounded_by <= 50
}

pub spec fn words_in(band: Band, items: [WorkItem]) -> Int {
  items.sum(item => if item.band == band { item.words } else { 0 })
}

// At one of the rates, the words would cost over 9e18 hundredths. Money holds up to 9.22e18.
pub spec fn is_too_dear(words: Int, rates: Rates) -> Bool {
  any rate in rates.listed() { words * rate.units > 100 * 9_000_000_000_000_000_000 }
}
