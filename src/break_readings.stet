// What each compared chronology says of one break in a site's pottery.
part proofs/break_readings

import ./breaks { Break, are_gaps_of, has_style, is_shown }
import ./dating { Chronology, Sifted, StyleCount }
import ./occupation { has_year }
import ./verdicts { Answer, Reading }
import ./years { Span, Year }

// ## The rules

// There's a reading for each rival, in order. A yes has just the years of its gaps between the two
// groups, and the others have none.
pub spec fn are_readings_of(
  compared: [Chronology],
  sifted: Sifted,
  between: Break,
  readings: [Reading],
) -> Bool {
  readings.size == compared.size and every i in 0..compared.size {
    readings[i].chronology_id == compared[i].id
      and readings[i].answer == answer_to(compared[i], sifted, between, readings)
      and (readings[i].answer == :yes) == (readings[i].years.size > 0)
      and every year: Year {
        has_year(readings[i].years, year)
          == (readings[i].answer == :yes and is_in_gap_between(compared[i], sifted, between, year))
      }
  }
}

// The `readings` only matter for the years of their yeses.
spec fn answer_to(
  chronology: Chronology,
  sifted: Sifted,
  between: Break,
  readings: [Reading],
) -> Answer {
  if not dates_some_of_each_group(chronology, between) {
    return if fills(chronology, sifted, readings) { :no } else { :unknown }
  }

  has_gap = any year: Year { is_in_gap_between(chronology, sifted, between, year) }
  if not has_gap { return :no }
  if dates_all_of_each_group(chronology, between) { :yes } else { :unknown }
}

spec fn is_in_gap_between(
  chronology: Chronology,
  sifted: Sifted,
  between: Break,
  year: Int,
) -> Bool {
  chronology.is_in_gap(sifted, year) and parts(chronology, between, year, year)
}

// The earlier styles that it dates all end before `first`, and the later ones begin after `last`.
spec fn parts(chronology: Chronology, between: Break, first: Int, last: Int) -> Bool {
  (every id in between.earlier_styles {
    if chronology.spans.get(id) is some(span) { span.last < first }
  })
    and every id in between.later_styles {
      if chronology.spans.get(id) is some(span) { last < span.first }
    }
}

spec fn dates_some_of_each_group(chronology: Chronology, between: Break) -> Bool {
  (any id in between.earlier_styles { chronology.spans.has(id) })
    and any id in between.later_styles { chronology.spans.has(id) }
}

spec fn dates_all_of_each_group(chronology: Chronology, between: Break) -> Bool {
  dates_some_of_each_group(chronology, between)
    and (every id in between.earlier_styles { chronology.spans.has(id) })
    and every id in between.later_styles { chronology.spans.has(id) }
}

// By this chronology's dates, every year in the readings is in the span of a find, even a stray.
pub spec fn fills(chronology: Chronology, sifted: Sifted, readings: [Reading]) -> Bool {
  every reading in readings {
    every year: Year {
      if has_year(reading.years, year) { chronology.allows(sifted.assemblage, year) }
    }
  }
}

pub spec fn leaves_a_year_in(chronology: Chronology, between: Break) -> Bool {
  every earlier in between.earlier_styles {
    every later in between.later_styles {
      chronology.spans.get(earlier) is some(before)
        and chronology.spans.get(later) is some(after)
        and years.after(before.last) < after.first
    }
  }
}

// ## Working them out

pub spec fn are_periods_of(
  chronology: Chronology,
  assemblage: [StyleCount],
  periods: [Span],
) -> Bool {
  occupation.are_apart(periods) and every year: Year {
    has_year(periods, year) == chronology.allows(assemblage, year)
  }
}

// `gaps` and `periods` have the site's under each rival. The periods include its strays.
pub fn readings_of(
  compared: [Chronology],
  sifted: Sifted,
  gaps: [List<Span>],
  periods: [List<Span>],
  between: Break,
) -> List<Reading> {
  proved require gaps.size == compared.size
  proved require every i in 0..compared.size { are_gaps_of(compared[i], sifted, gaps[i]) }
  proved require periods.size == compared.size
  proved require every i in 0..compared.size {
    are_periods_of(compared[i], sifted.assemblage, periods[i])
  }

  proved require is_shown(compared, sifted, between)
  claim are_readings_of(compared, sifted, between, result)
  claim every i in 0..compared.size {
    result[i].answer != :yes or leaves_a_year_in(compared[i], between)
  }

  placements = List.filled_by(compared.size, i => place(compared[i], gaps[i], between))
  prove every i in 0..compared.size { is_placed(compared[i], sifted, between, placements[i]) } by {
    whole_gaps_part_styles(compared[i], sifted, gaps[i], between, placements[i])
  }

  List.filled_by(compared.size, i => {
    answer: Answer = match placements[i].kind {
      :apart => :yes
      :together => :no
      :apart_so_far => :unknown
      :group_undated => if fills_every_gap(periods[i], placements) { :no } else { :unknown }
    }

    Reading { chronology_id: compared[i].id, answer, years: placements[i].gaps }
  })
}

// Where one chronology's own dates put the two groups. It only has `gaps` if they're `apart`.
pub data Placement { kind: Kind, gaps: List<Span> = [] }

pub type Kind =
  | apart          // It dates all of their styles, and has a gap between them.
  | apart_so_far   // It has such a gap, but a style that it leaves undated could close that.
  | together       // It has no such gap, and dating more styles couldn't open one.
  | group_undated  // It dates no style of one group.

// `gaps` are the site's under this chronology.
pub fn place(chronology: Chronology, gaps: [Span], between: Break) -> Placement {
  claim picks_from(chronology, gaps, between, result)
  claim result.kind != :apart or leaves_a_year_in(chronology, between)

  undated = Placement { kind: :group_undated }
  earlier = extent_of(chronology, between.earlier_styles) else return undated
  later = extent_of(chronology, between.later_styles) else return undated

  separating = gaps.filter(gap => earlier.last < gap.first and gap.last < later.first)
  if separating.is_empty() { return Placement { kind: :together } }
  if not earlier.is_whole or not later.is_whole { return Placement { kind: :apart_so_far } }

  Placement { kind: :apart, gaps: separating }
}

// The first and last years that a chronology gives to any style of a group. It's whole if the
// chronology dates all of them.
data Extent { first: Int, last: Int, is_whole: Bool }

// Returns none if it dates none of them. A search of the whole valley spends much of its time here,
// so this builds no list.
fn extent_of(chronology: Chronology, group: [Int]) -> Extent? {
  claim (result is not none) == any id in group { chronology.spans.has(id) }
  claim if result is some(extent) {
    are_ends_of(chronology, group, extent.first, extent.last)
      and extent.is_whole == every id in group { chronology.spans.has(id) }
  }

  var first = Int.max_value(), last = Int.min_value(), is_whole = true
  for at, id in group {
    invariant if any done in group[..at] { chronology.spans.has(done) } {
      first <= last and are_ends_of(chronology, group[..at], first, last)
    } else {
      first == Int.max_value() and last == Int.min_value()
    }

    if chronology.spans.get(id) is some(span) {
      (first, last) = (min(first, span.first), max(last, span.last))
    } else {
      is_whole = false
    }
  }

  if first <= last { Extent { first, last, is_whole } } else { none }
}

pub fn fills_every_gap(periods: [Span], placements: [Placement]) -> Bool {
  proved require occupation.are_apart(periods)
  claim result == every placement in placements {
    every year: Year {
      if has_year(placement.gaps, year) { has_year(periods, year) }
    }
  }

  placements.all(one => one.gaps.all(gap => occupation.has_every_year(periods, gap)))
}
