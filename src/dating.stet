// What one chronology makes of a site's finds.
import sql { Row }
import ./occupation { covers }
import ./weights { Lot, Share, Weight }
import ./years { Century, Span, Year }

// `spans` is keyed by style. It needn't have every style.
pub data Chronology { id: Int, spans: Map<Int, Span> }

// A list of these, such as all that was found at one site, is an assemblage.
pub data StyleCount is Row { style_id: Int, finds: Size }

// One of the finds could have been made in that year.
pub spec fn Chronology.allows(self, assemblage: [StyleCount], year: Int) -> Bool {
  any count in assemblage {
    @spans.get(count.style_id) is some(span) and span.first <= year <= span.last
  }
}

pub fn Chronology.spans_of(self, assemblage: [StyleCount]) -> List<Span> {
  claim every year: Year { covers(result, year) == @allows(assemblage, year) }

  assemblage.filter_map(count => @spans.get(count.style_id))
}

pub fn Chronology.periods_of(self, assemblage: [StyleCount]) -> List<Span> {
  claim every year: Year { covers(result, year) == @allows(assemblage, year) }

  occupation.periods(@spans_of(assemblage))
}

pub fn Chronology.gaps_of(self, assemblage: [StyleCount]) -> List<Span> {
  claim every year: Year {
    if covers(result, year) { not @allows(assemblage, year) }
  }

  occupation.gaps(@spans_of(assemblage))
}

// A find whose style the chronology doesn't date has all of its weight in `undated_finds`.
pub data Weighing { centuries: List<Share>, undated_finds: Size }

pub fn Chronology.weigh(self, assemblage: [StyleCount]) -> Weighing {
  claim result.centuries.sum(share => share.weight.units) + result.undated_finds * 1_000_000
    == assemblage.sum(count => count.finds) * 1_000_000
  claim result.undated_finds
    == assemblage.sum(count => if @spans.has(count.style_id) { 0 } else { count.finds })

  undated_finds =
    assemblage.filter(count => not @spans.has(count.style_id)).sum(count => count.finds)
  Weighing { centuries: weights.spread(@lots_of(assemblage)), undated_finds }
}

// The same as one century of `weigh`, without the work of the others.
pub fn Chronology.weight_in(self, assemblage: [StyleCount], century: Century) -> Weight {
  weights.weight_in(@lots_of(assemblage), century)
}

fn Chronology.lots_of(self, assemblage: [StyleCount]) -> List<Lot> {
  claim result.sum(lot => lot.finds)
    == assemblage.sum(count => if @spans.has(count.style_id) { count.finds } else { 0 })
  claim every lot in result {
    any count in assemblage {
      @spans.get(count.style_id) == lot.span and count.finds == lot.finds
    }
  }

  var lots = List<Lot>()
  for count in assemblage {
    if @spans.get(count.style_id) is some(span) { lots.push(Lot { span, finds: count.finds }) }
  }

  lots
}
