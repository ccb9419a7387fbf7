// What one chronology makes of a site's finds.
import sql { Row }
import ./occupation { has_year }
import ./weights { Lot, Share, Weight }
import ./years { Century, Span, Year }

// `spans` is keyed by style. It needn't have every style.
pub data Chronology { id: Int, spans: Map<Int, Span> }

// A list of these, such as all that was found at one site, is an assemblage.
pub data StyleCount is Row { style_id: Int, finds: Size }

// A style with fewer finds than this at a site is a stray there.
pub type MinFinds = Int where 1 <= it <= 1000

// All that was found at a site, for a reader who may be setting its strays aside.
pub data Sifted { assemblage: [StyleCount], min_finds: MinFinds = 1 }

pub fn Sifted.without_strays(self) -> List<StyleCount> {
  claim every count in result { @assemblage.has(count) and count.finds >= @min_finds }
  claim every count in @assemblage { count.finds < @min_finds or result.has(count) }

  @assemblage.filter(count => count.finds >= @min_finds)
}

pub fn Sifted.stray_finds(self) -> Int {
  claim result == @assemblage.sum(count => if count.finds < @min_finds { count.finds } else { 0 })

  // No find is lost or counted twice.
  claim result + @without_strays().sum(count => count.finds)
    == @assemblage.sum(count => count.finds)

  @assemblage.filter(count => count.finds < @min_finds).sum(count => count.finds)
}

// One of the finds could have been made in that year.
pub spec fn Chronology.allows(self, assemblage: [StyleCount], year: Int) -> Bool {
  any count in assemblage {
    @spans.get(count.style_id) is some(span) and span.first <= year <= span.last
  }
}

pub fn Chronology.spans_of(self, assemblage: [StyleCount]) -> List<Span> {
  claim every year: Year { has_year(result, year) == @allows(assemblage, year) }

  assemblage.filter_map(count => @spans.get(count.style_id))
}

pub fn Chronology.periods_of(self, assemblage: [StyleCount]) -> List<Span> {
  claim every year: Year { has_year(result, year) == @allows(assemblage, year) }
  claim occupation.are_apart(result)

  occupation.periods(@spans_of(assemblage))
}

// None of the finds could have been made in that year, not even a stray. Of those that aren't
// strays, one is earlier and one is later.
pub spec fn Chronology.is_in_gap(self, sifted: Sifted, year: Int) -> Bool {
  not @allows(sifted.assemblage, year)
    and (any count in sifted.assemblage {
      count.finds >= sifted.min_finds
        and @spans.get(count.style_id) is some(span)
        and span.last < year
    })
    and (any count in sifted.assemblage {
      count.finds >= sifted.min_finds
        and @spans.get(count.style_id) is some(span)
        and span.first > year
    })
}

// A stray is still a find, so the site is never called abandoned in its years. But it doesn't show
// that the site was inhabited before a gap, or after one.
pub fn Chronology.gaps_of(self, sifted: Sifted) -> List<Span> {
  claim every year: Year { has_year(result, year) == @is_in_gap(sifted, year) }
  claim occupation.are_apart(result)

  // With no strays, a search of the whole valley needn't look up every span twice.
  all = @spans_of(sifted.assemblage)
  if sifted.assemblage.all(count => count.finds >= sifted.min_finds) { return occupation.gaps(all) }

  counted = @spans_of(sifted.without_strays())
  prove every year: Year {
    (any span in counted { span.last < year }) == any count in sifted.assemblage {
      count.finds >= sifted.min_finds
        and @spans.get(count.style_id) is some(span)
        and span.last < year
    }
  }

  prove every year: Year {
    (any span in counted { span.first > year }) == any count in sifted.assemblage {
      count.finds >= sifted.min_finds
        and @spans.get(count.style_id) is some(span)
        and span.first > year
    }
  }

  occupation.gaps_among(all, counted)
}

// A style's span is wholly on one side of a gap.
pub proof fn styles_keep_clear(chronology: Chronology, assemblage: [StyleCount], gap: Span) {
  require every year: Year {
    if gap.first <= year <= gap.last { not chronology.allows(assemblage, year) }
  }

  claim every count in assemblage {
    if chronology.spans.get(count.style_id) is some(span) {
      span.last < gap.first or gap.last < span.first
    }
  }
}

// Asking for more finds never adds a year to a site's periods, nor to its gaps.
pub proof fn raising_min_finds_adds_no_year(
  chronology: Chronology,
  assemblage: [StyleCount],
  lower: MinFinds,
  higher: MinFinds,
  year: Year,
) {
  require lower <= higher

  spec lax = Sifted { assemblage, min_finds: lower }
  spec strict = Sifted { assemblage, min_finds: higher }
  claim if has_year(chronology.periods_of(strict.without_strays()), year) {
    has_year(chronology.periods_of(lax.without_strays()), year)
  }

  claim if has_year(chronology.gaps_of(strict), year) { has_year(chronology.gaps_of(lax), year) }
}

// By default, nothing that was found is a stray, and every year between two periods is in a gap.
pub proof fn default_sets_nothing_aside(
  chronology: Chronology,
  assemblage: [StyleCount],
  year: Year,
) {
  require every count in assemblage { count.finds > 0 }

  spec whole = Sifted { assemblage }
  claim whole.without_strays() == assemblage and whole.stray_finds() == 0
  claim has_year(chronology.gaps_of(whole), year)
    == has_year(occupation.gaps(chronology.spans_of(assemblage)), year)
}

// The millionths that these finds put in a century: each one's share, by its own style's span.
pub spec fn Chronology.shares_in(self, assemblage: [StyleCount], century: Century) -> Int {
  assemblage.sum(count => count.finds * @share_of_style(count.style_id, century))
}

pub spec fn Chronology.share_of_style(self, style_id: Int, century: Century) -> Int {
  if @spans.get(style_id) is some(span) { weights.share_of_one(span, century) } else { 0 }
}

pub spec fn Chronology.undated_in(self, assemblage: [StyleCount]) -> Int {
  assemblage.sum(count => if @spans.has(count.style_id) { 0 } else { count.finds })
}

pub fn Chronology.undated_finds(self, assemblage: [StyleCount]) -> Int {
  claim result == @undated_in(assemblage)

  assemblage.filter(count => not @spans.has(count.style_id)).sum(count => count.finds)
}

// One of the finds could have been made in one of the years from `first` to `last`.
pub spec fn Chronology.reaches(self, assemblage: [StyleCount], first: Int, last: Int) -> Bool {
  any count in assemblage {
    @spans.get(count.style_id) is some(span) and span.first <= last and first <= span.last
  }
}

// A find reaches that century or an earlier one, and a find reaches it or a later one.
pub spec fn Chronology.is_within_extent(self, assemblage: [StyleCount], century: Century) -> Bool {
  during = years.years_of(century)
  @reaches(assemblage, -20_000, during.last) and @reaches(assemblage, during.first, 20_000)
}

// A find whose style the chronology doesn't date has all of its weight in `undated_finds`.
pub data Weighing { centuries: List<Share>, undated_finds: Size }

pub fn Chronology.weigh(self, assemblage: [StyleCount]) -> Weighing {
  claim result.centuries.sum(share => share.weight.units) + result.undated_finds * 1_000_000
    == assemblage.sum(count => count.finds) * 1_000_000
  claim result.undated_finds == @undated_in(assemblage)
  claim every share in result.centuries {
    share.weight.units == @shares_in(assemblage, share.century)
  }

  // They run from the first century that a find reaches to the last.
  claim weights.are_consecutive(result.centuries)
  claim every century: Century {
    (any share in result.centuries { share.century == century })
      == @is_within_extent(assemblage, century)
  }

  undated_finds = @undated_finds(assemblage)
  Weighing { centuries: weights.spread(@lots_of(assemblage)), undated_finds }
}

// The same as one century of `weigh`, without the work of the others.
pub fn Chronology.weight_in(self, assemblage: [StyleCount], century: Century) -> Weight {
  spec during = years.years_of(century)
  claim result.units == @shares_in(assemblage, century)

  // No weight is put in a century that none of the styles reaches.
  claim result == 0 or @reaches(assemblage, during.first, during.last)

  weights.weight_in(@lots_of(assemblage), century)
}

fn Chronology.lots_of(self, assemblage: [StyleCount]) -> List<Lot> {
  claim result.sum(lot => lot.finds)
    == assemblage.sum(count => if @spans.has(count.style_id) { count.finds } else { 0 })
  claim every lot in result {
    any count in assemblage {
      @spans.get(count.style_id) == lot.span and count.finds == lot.finds
    }
  }

  claim every count in assemblage {
    if @spans.get(count.style_id) is some(span) {
      any lot in result { lot.span == span }
    }
  }

  claim every century: Century {
    result.sum(lot => lot.finds * weights.share_of_one(lot.span, century))
      == @shares_in(assemblage, century)
  }

  var lots = List<Lot>()
  for at, count in assemblage {
    invariant every century: Century {
      lots.sum(lot => lot.finds * weights.share_of_one(lot.span, century))
        == @shares_in(assemblage[..at], century)
    }

    if @spans.get(count.style_id) is some(span) { lots.push(Lot { span, finds: count.finds }) }
  }

  lots
}
