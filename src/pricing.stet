// Turns a work list into a charge for each price band.

import ./work { Band, WorkItem }

// The price of one word.
pub type Rate = Decimal(4)

pub type Money = Decimal(2)

// The price of a word in each band.
pub data Rates {
  reused: Rate,
  repeated: Rate,
  review: Rate,
  near_95: Rate,
  near_85: Rate,
  near_75: Rate,
  new_text: Rate,
}

pub fn Rates.of(self, band: Band) -> Rate {
  claim result == @listed()[Int(band)]

  match band {
    :reused => @reused
    :repeated => @repeated
    :review => @review
    :near_95 => @near_95
    :near_85 => @near_85
    :near_75 => @near_75
    :new_text => @new_text
  }
}

// A rate card lists its rates in the order of the bands.
pub spec fn Rates.listed(self) -> [Rate] {
  [@reused, @repeated, @review, @near_95, @near_85, @near_75, @new_text]
}

// One row of a quote. `amount` is `words` times `rate`, rounded half up to a hundredth.
pub data Charge { band: Band, lines: Size, words: Int, rate: Rate, amount: Money }

const rate_units_per_hundredth = 100

// Returns a charge for every band in order, or none if an amount is too large to hold.
pub fn itemize(items: [WorkItem], rates: Rates) -> List<Charge>? {
  claim if result is some(charges) { is_itemized(charges, items, rates) }

  var charges = List<Charge>()
  for band in Band.all { charges.push(try charge_for(band, items, rates)) }

  charges
}

fn charge_for(band: Band, items: [WorkItem], rates: Rates) -> Charge? {
  claim if result is some(charge) { charge.band == band and is_right(charge, items, rates) }

  lines = items.count(item => item.band == band)
  words = items.sum(item => if item.band == band { item.words } else { 0 })
  rate = rates.of(band)
  hundredths = try rate.units.mul_div(words, rate_units_per_hundredth, :half_up)
  Charge { band, lines, words, rate, amount: Money.units(hundredths) }
}

// Adds up the charges, or returns none if the sum is too large to hold.
pub fn total(charges: [Charge]) -> Money? {
  claim if result is some(sum) { sum == charges.sum(charge => charge.amount) }

  var sum: Money = 0
  for charge in charges { sum = try sum.checked_add(charge.amount) }
  sum
}

pub spec fn is_itemized(charges: [Charge], items: [WorkItem], rates: Rates) -> Bool {
  charges.size == Band.all.size and every at, charge in charges {
    charge.band == Band.all[at] and is_right(charge, items, rates)
  }
}

pub spec fn is_right(charge: Charge, items: [WorkItem], rates: Rates) -> Bool {
  rounded_by = charge.amount.units * 100 - charge.words * charge.rate.units
  charge.lines == items.count(item => item.band == charge.band)
    and charge.words == words_in(charge.band, items)
    and charge.rate == rates.listed()[Int(charge.band)]
    and -50 <= rounded_by <= 50
    and (if charge.rate >= 0 { rounded_by != -50 })
}

pub spec fn words_in(band: Band, items: [WorkItem]) -> Int {
  items.sum(item => if item.band == band { item.words } else { 0 })
}

// No word is charged twice, and none is left out.
pub proof fn charges_every_word_once(charges: [Charge], items: [WorkItem], rates: Rates) {
  require is_itemized(charges, items, rates)
  claim charges.sum(charge => charge.words) == items.sum(item => item.words)

  prove charges.sum(charge => charge.words) == Band.all.sum(band => words_in(band, items))
}

// The same goes for lines, and a caller that leaves out the bands without any hides nothing.
pub proof fn counts_every_line_once(charges: [Charge], items: [WorkItem], rates: Rates) {
  require is_itemized(charges, items, rates)
  claim charges.sum(charge => charge.lines) == items.size
  claim every charge in charges {
    if charge.lines == 0 { charge.words == 0 and charge.amount == 0 }
  }

  prove charges.sum(charge => charge.lines)
    == Band.all.sum(band => items.count(item => item.band == band))
}
