// The stages of the proof that itemized charges add up, and that their total fits.

part of pricing

// No word is charged twice, and none is left out.
pub proof fn charges_every_word_once(charges: [Charge], items: [WorkItem], rates: Rates) {
  require is_itemized(charges, items, rates)
  claim charges.sum(charge => charge.words) == items.sum(item => item.words)

  prove charges.sum(charge => charge.words) == Band.all.sum(band => words_in(band, items))
}

// The same goes for lines, and a caller that leaves out the bands without any hides nothing.
pub proof fn counts_every_line_once(charges: [Charge], items: [WorkItem], rates: Rates) {
  require is_itemized(charges, items, rates)
  claim charges.sum(charge => charge.lines) == items.size
  claim every charge in charges {
    if charge.lines == 0 { charge.words == 0 and charge.amount == 0 }
  }

  prove charges.sum(charge => charge.lines)
    == Band.all.sum(band => items.count(item => item.band == band))
}

pub proof fn total_fits(charges: [Charge], items: [WorkItem], rates: Rates) {
  require is_itemized(charges, items, rates), every rate in rates.listed() { rate >= 0 }
  claim every charge in charges { charge.amount >= 0 }
  claim is_too_dear(items.sum(item => item.words), rates)
    or charges.sum(charge => charge.amount.units) <= Int.max_value()

  charges_every_word_once(charges, items, rates)
  costs_no_more_than_at(highest(rates.listed()).units, charges)
}

spec fn highest(rates: [Rate]) -> Rate {
  require rates.size > 0
  claim rates.has(result) and every rate in rates { rate <= result }

  if rates.size == 1 or rates[0] > highest(rates[1..]) { rates[0] } else { highest(rates[1..]) }
}

proof fn costs_no_more_than_at(rate_units: Int, charges: [Charge]) {
  require every charge in charges {
    charge.words >= 0
      and charge.rate.units <= rate_units
      and charge.amount.units * 100 <= charge.words * charge.rate.units + 50
  }

  claim charges.sum(charge => charge.amount.units) * 100
    <= charges.sum(charge => charge.words) * rate_units + 50 * charges.size

  if charges.last() is some(last) {
    costs_no_more_than_at(rate_units, charges[..charges.size - 1])
  }
}
