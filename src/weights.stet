// Spreads each find's weight of one over the centuries of its span, in proportion to their years.
import json { Json }
import ./years { Century, Span }

// In finds. It's counted in whole millionths, so sums are exact.
pub type Weight = Decimal(6)
const one_find = 1_000_000

// Some finds that have the same span.
pub data Lot { span: Span, finds: Size }

pub data Share is Json { century: Century, weight: Weight }

// The millionths of one find that fall before a century begins. Rounding this running total, and
// not each century's share, is what makes the shares add up: no remainder is dropped.
fn weight_before(span: Span, century_position: Int) -> Int {
  require -200 <= century_position <= 200

  years_before = (century_position * 100 - years.position_of(span.first)).clamp(0, span.length())
  one_find * years_before / span.length()
}

// The millionths of one find that fall in a century.
fn share_of_one(span: Span, century: Century) -> Int {
  spec shared_years = span.overlap(years.years_of(century))?.length() else 0

  // It's less than a millionth from the exact fraction, and is zero only outside the span.
  claim (result * span.length() - shared_years * one_find).abs() < span.length()
  claim (result == 0) == (shared_years == 0)
  claim result >= 0

  position = years.position_of(century)
  weight_before(span, position + 1) - weight_before(span, position)
}

pub fn weight_in(lots: [Lot], century: Century) -> Weight {
  claim result.units == lots.sum(lot => lot.finds * share_of_one(lot.span, century))

  Weight.units(lots.sum(lot => lot.finds * share_of_one(lot.span, century)))
}

// Returns the weight in each century, from the first that a lot reaches to the last.
pub fn spread(lots: [Lot]) -> List<Share> {
  claim result.sum(share => share.weight.units) == one_find * lots.sum(lot => lot.finds)
  claim every share in result { share.weight == weight_in(lots, share.century) }

  var earliest = (lots.first() else return []).span.first, latest = earliest
  for lot in lots {
    earliest = min(earliest, lot.span.first)
    latest = max(latest, lot.span.last)
  }

  (start, end) = (years.century_position_of(earliest), years.century_position_of(latest) + 1)
  prove every lot in lots { weight_before(lot.span, start) == 0 }
  prove every lot in lots { weight_before(lot.span, end) == one_find }
  prove lots.sum(lot => lot.finds * weight_before(lot.span, end))
    == one_find * lots.sum(lot => lot.finds)

  var shares = List<Share>()
  for position in start..end {
    invariant shares.sum(share => share.weight.units)
      == lots.sum(lot => lot.finds * weight_before(lot.span, position))

    century = years.century_at(position)
    weight = weight_in(lots, century)
    prove every lot in lots {
      share_of_one(lot.span, century)
        == weight_before(lot.span, position + 1) - weight_before(lot.span, position)
    }

    prove weight.units + lots.sum(lot => lot.finds * weight_before(lot.span, position))
      == lots.sum(lot => lot.finds * weight_before(lot.span, position + 1))
    shares.push(Share { century, weight })
  }

  shares
}
