// Finds the breaks in a site's pottery: the groups of styles that come before and after each gap.
import ./dating { Chronology, Sifted }
import ./occupation { has_year }
import ./years { Span, Year }

// A gap is known by the styles on each side of it, and not by its years. So chronologies that put
// the same break in the pottery at different dates still agree that the site was abandoned.
pub data Break { earlier_styles: List<Int>, later_styles: List<Int> }

// Its groups are exactly the site's styles that this chronology puts before and after that year,
// apart from strays.
pub spec fn is_break_at(chronology: Chronology, sifted: Sifted, year: Int, between: Break) -> Bool {
  every id: Int {
    between.earlier_styles.has(id)
        == (has_style(sifted, id) and chronology.spans.get(id) is some(span) and span.last < year)
      and between.later_styles.has(id)
        == (has_style(sifted, id) and chronology.spans.get(id) is some(span) and span.first > year)
  }
}

// The site has that style, and it isn't a stray.
pub spec fn has_style(sifted: Sifted, id: Int) -> Bool {
  any count in sifted.assemblage { count.style_id == id and count.finds >= sifted.min_finds }
}

// It's the break at a gap that one of the rivals has.
pub spec fn is_shown(compared: [Chronology], sifted: Sifted, between: Break) -> Bool {
  any rival in compared {
    any year: Year {
      rival.is_in_gap(sifted, year) and is_break_at(rival, sifted, year, between)
    }
  }
}

pub spec fn are_gaps_of(chronology: Chronology, sifted: Sifted, gaps: [Span]) -> Bool {
  every year: Year { has_year(gaps, year) == chronology.is_in_gap(sifted, year) }
}

// Returns the break at each gap, once. `gaps` has the site's under each rival.
pub fn breaks_among(compared: [Chronology], sifted: Sifted, gaps: [List<Span>]) -> List<Break> {
  proved require gaps.size == compared.size
  proved require every i in 0..compared.size { are_gaps_of(compared[i], sifted, gaps[i]) }
  claim every between in result { is_shown(compared, sifted, between) }
  claim every i in 0..result.size {
    every j in i + 1..result.size { result[i] != result[j] }
  }

  claim every i in 0..compared.size {
    every year: Year {
      if has_year(gaps[i], year) {
        any between in result { is_break_at(compared[i], sifted, year, between) }
      }
    }
  }

  var breaks = Set<Break>()
  for i, chronology in compared {
    invariant every between in breaks { is_shown(compared, sifted, between) }
    invariant every done in 0..i { lists_each(breaks, compared[done], sifted, gaps[done]) }

    for j, gap in gaps[i] {
      invariant every between in breaks { is_shown(compared, sifted, between) }
      invariant every done in 0..i { lists_each(breaks, compared[done], sifted, gaps[done]) }
      invariant lists_each(breaks, chronology, sifted, gaps[i][..j])

      prove every year: Year {
        if gap.first <= year <= gap.last { has_year(gaps[i], year) }
      }

      prove chronology.is_in_gap(sifted, gap.first)
      between = break_at(chronology, sifted, gap)
      prove is_break_at(chronology, sifted, gap.first, between)
      prove is_shown(compared, sifted, between)
      breaks.add(between)
    }
  }

  breaks.keys()
}

// The break at each of these gaps is among them.
spec fn lists_each(
  breaks: Set<Break>,
  chronology: Chronology,
  sifted: Sifted,
  gaps: [Span],
) -> Bool {
  every year: Year {
    if has_year(gaps, year) {
      any between in breaks { is_break_at(chronology, sifted, year, between) }
    }
  }
}

fn break_at(chronology: Chronology, sifted: Sifted, gap: Span) -> Break {
  proved require every year: Year {
    if gap.first <= year <= gap.last { not chronology.allows(sifted.assemblage, year) }
  }

  claim every year: Year {
    if gap.first <= year <= gap.last { is_break_at(chronology, sifted, year, result) }
  }

  proof dating.styles_keep_clear(chronology, sifted.assemblage, gap)
  var between = Break { earlier_styles: [], later_styles: [] }
  for count in sifted.assemblage {
    if count.finds < sifted.min_finds { continue }
    span = chronology.spans.get(count.style_id) else continue
    edit side = if span.last < gap.first { between.earlier_styles } else { between.later_styles }
    side.push(count.style_id)
  }

  between
}
