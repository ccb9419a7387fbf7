// Spreads each find's weight of one over the centuries of its span, in proportion to their years.
import json { Json }
import ./years { Century, Span }

// In finds. It's counted in whole millionths, so sums are exact.
pub type Weight = Decimal(6)
const one_find = 1_000_000

// Some finds that have the same span.
pub data Lot { span: Span, finds: Size }

pub data Share is Json { century: Century, weight: Weight }

// The millionths of one find that fall before a century begins. Rounding this running total, and
// not each century's share, is what makes the shares add up: no remainder is dropped.
fn weight_before(span: Span, century_position: Int) -> Int {
  require -200 <= century_position <= 200
  claim if century_position <= years.century_position_of(span.first) { result == 0 }
  claim if century_position > years.century_position_of(span.last) { result == one_find }

  years_before = (century_position * 100 - years.position_of(span.first)).clamp(0, span.length())
  one_find * years_before / span.length()
}

// The millionths of one find that fall in a century.
pub fn share_of_one(span: Span, century: Century) -> Int {
  spec shared_years = span.overlap(years.years_of(century))?.length() else 0

  // It's less than a millionth from the exact fraction, and is zero only outside the span.
  claim (result * span.length() - shared_years * one_find).abs() < span.length()
  claim (result == 0) == (shared_years == 0)
  claim result >= 0

  position = years.position_of_century(century)
  weight_before(span, position + 1) - weight_before(span, position)
}

pub fn weight_in(lots: [Lot], century: Century) -> Weight {
  claim result.units == lots.sum(lot => lot.finds * share_of_one(lot.span, century))

  Weight.units(lots.sum(lot => lot.finds * share_of_one(lot.span, century)))
}

// Each century comes directly after the one before it, so none is skipped or repeated.
pub spec fn are_consecutive(shares: [Share]) -> Bool {
  every i in 1..shares.size { shares[i].century == years.after(shares[i - 1].century) }
}

// Returns the weight in each century, from the first that a lot reaches to the last.
pub fn spread(lots: [Lot]) -> List<Share> {
  claim result.sum(share => share.weight.units) == one_find * lots.sum(lot => lot.finds)
  claim every share in result {
    share.weight.units == lots.sum(lot => lot.finds * share_of_one(lot.span, share.century))
  }

  claim are_consecutive(result)
  claim every century: Century {
    (any share in result { share.century == century })
      == ((any lot in lots { lot.span.first <= years.years_of(century).last })
        and (any lot in lots { lot.span.last >= years.years_of(century).first }))
  }

  if lots.is_empty() { return [] }
  extent = extent_of(lots)
  start = years.century_position_of(extent.first)
  end = years.century_position_of(extent.last) + 1
  prove every lot in lots { weight_before(lot.span, start) == 0 }
  prove every lot in lots { weight_before(lot.span, end) == one_find }
  prove lots.sum(lot => lot.finds * weight_before(lot.span, end))
    == one_find * lots.sum(lot => lot.finds)

  var shares = List<Share>()
  for position in start..end {
    invariant shares.sum(share => share.weight.units)
      == lots.sum(lot => lot.finds * weight_before(lot.span, position))
    invariant shares.size == position - start
    invariant every i, share in shares { years.position_of_century(share.century) == start + i }

    century = years.century_at(position)
    weight = weight_in(lots, century)
    prove every lot in lots {
      share_of_one(lot.span, century)
        == weight_before(lot.span, position + 1) - weight_before(lot.span, position)
    }

    prove weight.units + lots.sum(lot => lot.finds * weight_before(lot.span, position))
      == lots.sum(lot => lot.finds * weight_before(lot.span, position + 1))
    shares.push(Share { century, weight })
  }

  prove every century: Century {
    if start <= years.position_of_century(century) < end {
      shares[years.position_of_century(century) - start].century == century
    }
  }

  prove every century: Century {
    (any share in shares { share.century == century })
      == (extent.first <= years.years_of(century).last
        and extent.last >= years.years_of(century).first)
  }

  shares
}

// From the first year of any lot to the last.
fn extent_of(lots: [Lot]) -> Span {
  require not lots.is_empty()
  claim every lot in lots {
    result.first <= lot.span.first and lot.span.last <= result.last
  }

  claim any lot in lots { lot.span.first == result.first }
  claim any lot in lots { lot.span.last == result.last }

  var extent = lots[0].span
  for lot in lots {
    extent = Span {
      first: min(extent.first, lot.span.first),
      last: max(extent.last, lot.span.last),
    }
  }

  extent
}
