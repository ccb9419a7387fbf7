// Asks several chronologies whether a site was abandoned.
part proofs/abandonments

import json { Json }
import ./breaks { Break, are_gaps_of, breaks_among, has_style, is_break_at, is_shown }
import ./covering { are_picked_in_order, is_covered_by, none_covers_another, without_covered }
import ./dating { Chronology, Sifted, StyleCount }
import ./occupation { has_year }
import ./verdicts { Reading, Verdict, verdict_of }
import ./years { Span, Year }

pub data Abandonment is Json { between: Break, verdict: Verdict, readings: List<Reading> }

// Returns the breaks that the rivals show, apart from any that another of them covers.
pub fn abandonments_at(compared: [Chronology], sifted: Sifted) -> List<Abandonment> {
  claim every abandonment in result { has_each_answer(compared, sifted, abandonment) }

  // None is made up or repeated, and one is only left out if a listed one covers it.
  claim every abandonment in result { is_shown(compared, sifted, abandonment.between) }
  claim every i in 0..result.size {
    every j in i + 1..result.size { result[i].between != result[j].between }
  }

  claim are_picked_in_order(result, candidates(compared, sifted))
  claim none_covers_another(result)
  claim every candidate in candidates(compared, sifted) {
    any abandonment in result { is_covered_by(candidate, abandonment) }
  }

  // No dispute is hidden.
  claim every candidate in candidates(compared, sifted) {
    every abandonment in result {
      if candidate.verdict == :disputed and is_covered_by(candidate, abandonment) {
        abandonment.verdict == :disputed
      }
    }
  }

  // No rival's gap is lost.
  claim every i in 0..compared.size {
    every year: Year {
      if compared[i].is_in_gap(sifted, year) {
        any abandonment in result { has_year(abandonment.readings[i].years, year) }
      }
    }
  }

  // Nobody is cited as agreeing unless their own dates leave a year between all of those styles.
  claim every abandonment in result {
    abandonment.verdict != :agreed
      or every rival in compared { leaves_a_year_in(rival, abandonment.between) }
  }

  // A rival that has the site inhabited all through an abandonment, and never empty, disputes it.
  claim every abandonment in result {
    every rival in compared {
      if fills(rival, sifted, abandonment.readings)
          and every year: Year { not rival.is_in_gap(sifted, year) } {
        abandonment.verdict == :disputed
      }
    }
  }

  shown = candidates(compared, sifted)
  spec all = shown
  listed = without_covered(shown)
  proof covering_loses_no_gap(compared, sifted, all, listed)
  prove every candidate in all {
    every abandonment in listed {
      if candidate.verdict == :disputed and is_covered_by(candidate, abandonment) {
        abandonment.verdict == :disputed
      }
    }
  } by {
    only_a_dispute_covers_one(compared, sifted, candidate, abandonment)
  }

  prove every abandonment in listed {
    every rival in compared {
      if fills(rival, sifted, abandonment.readings)
          and every year: Year { not rival.is_in_gap(sifted, year) } {
        abandonment.verdict == :disputed
      }
    }
  } by {
    has_a_yes(compared, sifted, abandonment)
  }

  listed
}

// Returns each break that any rival shows, with a reading for each rival, in order.
fn candidates(compared: [Chronology], sifted: Sifted) -> List<Abandonment> {
  claim every abandonment in result { has_each_answer(compared, sifted, abandonment) }

  // None is made up, listed twice or left out.
  claim every abandonment in result { is_shown(compared, sifted, abandonment.between) }
  claim every i in 0..result.size {
    every j in i + 1..result.size { result[i].between != result[j].between }
  }

  claim every i in 0..compared.size {
    every year: Year {
      if compared[i].is_in_gap(sifted, year) {
        any abandonment in result {
          is_break_at(compared[i], sifted, year, abandonment.between)
            and has_year(abandonment.readings[i].years, year)
        }
      }
    }
  }

  // Nobody is cited as agreeing unless their own dates leave a year between all of those styles.
  claim every abandonment in result {
    abandonment.verdict != :agreed
      or every rival in compared { leaves_a_year_in(rival, abandonment.between) }
  }

  gaps = compared.map(chronology => chronology.gaps_of(sifted))
  breaks = breaks_among(compared, sifted, gaps)
  if breaks.is_empty() { return [] }

  periods = compared.map(chronology => chronology.periods_of(sifted.assemblage))
  var listed = List<Abandonment>()
  for at, between in breaks {
    invariant listed.size == at
    invariant every k in 0..at { listed[k].between == breaks[k] }
    invariant every abandonment in listed { has_each_answer(compared, sifted, abandonment) }

    listed.push(abandonment_at(compared, sifted, gaps, periods, between))
  }

  prove every i in 0..compared.size {
    every year: Year {
      if compared[i].is_in_gap(sifted, year) {
        any abandonment in listed {
          is_break_at(compared[i], sifted, year, abandonment.between)
            and has_year(abandonment.readings[i].years, year)
        }
      }
    }
  } by {
    prove every k in 0..breaks.size {
      if compared[i].is_in_gap(sifted, year) and is_break_at(compared[i], sifted, year, breaks[k]) {
        has_year(listed[k].readings[i].years, year)
      }
    } by {
      own_break_is_confirmed(compared[i], sifted, year, breaks[k], listed[k].readings[i])
    }
  }

  listed
}

// It has each rival's own reading, in order, and their verdict. A rival that dates no style of one
// of the groups says no exactly if it fills the years of every yes.
spec fn has_each_answer(compared: [Chronology], sifted: Sifted, abandonment: Abandonment) -> Bool {
  abandonment.readings.size == compared.size
    and abandonment.verdict == verdict_of(abandonment.readings)
    and every i in 0..compared.size {
      is_gap_under(compared[i], sifted, abandonment.readings[i])
        and is_break_under(compared[i], sifted, abandonment.between, abandonment.readings[i])
        and if not dates_some_of_each_group(compared[i], abandonment.between) {
          (abandonment.readings[i].answer == :no)
            == fills(compared[i], sifted, abandonment.readings)
        }
    }
}

// By this chronology's dates, every year in the readings is in the span of a find, even a stray.
spec fn fills(chronology: Chronology, sifted: Sifted, readings: [Reading]) -> Bool {
  every reading in readings {
    every year: Year {
      if has_year(reading.years, year) { chronology.allows(sifted.assemblage, year) }
    }
  }
}

spec fn leaves_a_year_in(chronology: Chronology, between: Break) -> Bool {
  every earlier in between.earlier_styles {
    every later in between.later_styles {
      chronology.spans.get(earlier) is some(before)
        and chronology.spans.get(later) is some(after)
        and years.after(before.last) < after.first
    }
  }
}

// This one chronology allows none of the reading's years, and it's a yes exactly if there are any.
spec fn is_gap_under(chronology: Chronology, sifted: Sifted, reading: Reading) -> Bool {
  reading.chronology_id == chronology.id
    and (reading.answer == :yes) == (reading.years.size > 0)
    and every year: Year {
      if has_year(reading.years, year) { not chronology.allows(sifted.assemblage, year) }
    }
}

// A yes needs all of the break's styles to be dated, and has just the years of the site's gaps that
// part them. If some of each group are dated, it's a no exactly if there's no such year.
spec fn is_break_under(
  chronology: Chronology,
  sifted: Sifted,
  between: Break,
  reading: Reading,
) -> Bool {
  (every year: Year {
    has_year(reading.years, year)
      == (dates_all_of_each_group(chronology, between)
        and chronology.is_in_gap(sifted, year)
        and parts(chronology, between, year, year))
  })
    and if dates_some_of_each_group(chronology, between) {
      (reading.answer == :no) == every year: Year {
        not (chronology.is_in_gap(sifted, year) and parts(chronology, between, year, year))
      }
    }
}

// The earlier styles that it dates all end before `first`, and the later ones begin after `last`.
spec fn parts(chronology: Chronology, between: Break, first: Int, last: Int) -> Bool {
  (every id in between.earlier_styles {
    if chronology.spans.get(id) is some(span) { span.last < first }
  })
    and every id in between.later_styles {
      if chronology.spans.get(id) is some(span) { last < span.first }
    }
}

spec fn dates_some_of_each_group(chronology: Chronology, between: Break) -> Bool {
  (any id in between.earlier_styles { chronology.spans.has(id) })
    and any id in between.later_styles { chronology.spans.has(id) }
}

spec fn dates_all_of_each_group(chronology: Chronology, between: Break) -> Bool {
  dates_some_of_each_group(chronology, between)
    and (every id in between.earlier_styles { chronology.spans.has(id) })
    and every id in between.later_styles { chronology.spans.has(id) }
}

spec fn are_periods_of(chronology: Chronology, assemblage: [StyleCount], periods: [Span]) -> Bool {
  occupation.are_apart(periods) and every year: Year {
    has_year(periods, year) == chronology.allows(assemblage, year)
  }
}

// `gaps` and `periods` have the site's under each rival. The periods include its strays.
fn abandonment_at(
  compared: [Chronology],
  sifted: Sifted,
  gaps: [List<Span>],
  periods: [List<Span>],
  between: Break,
) -> Abandonment {
  proved require gaps.size == compared.size
  proved require every i in 0..compared.size { are_gaps_of(compared[i], sifted, gaps[i]) }
  proved require periods.size == compared.size
  proved require every i in 0..compared.size {
    are_periods_of(compared[i], sifted.assemblage, periods[i])
  }

  proved require is_shown(compared, sifted, between)
  claim result.between == between
  claim has_each_answer(compared, sifted, result)
  claim result.verdict != :agreed or every rival in compared { leaves_a_year_in(rival, between) }

  var readings = List.filled_by(compared.size, i => break_under(compared[i], gaps[i], between))
  prove every i in 0..compared.size {
    is_break_under(compared[i], sifted, between, readings[i])
  } by {
    whole_gaps_part_styles(compared[i], sifted, gaps[i], between, readings[i])
  }

  // A rival that can't place the break can still have the site inhabited in all of its years.
  for at, rival in compared {
    if readings[at].answer == :unknown
        and fills_every_yes(periods[at], readings)
        and not can_place(rival, between) {
      readings[at].answer = :no
    }
  }

  Abandonment { between, verdict: verdict_of(readings), readings }
}

fn fills_every_yes(periods: [Span], readings: [Reading]) -> Bool {
  proved require occupation.are_apart(periods)
  claim result == every reading in readings {
    every year: Year {
      if has_year(reading.years, year) { has_year(periods, year) }
    }
  }

  readings.all(reading => reading.years.all(gap => occupation.has_every_year(periods, gap)))
}

fn can_place(chronology: Chronology, between: Break) -> Bool {
  between.earlier_styles.any(id => chronology.spans.has(id))
    and between.later_styles.any(id => chronology.spans.has(id))
}

// What `is_break_under` says of years, said of whole gaps.
spec fn picks_from(chronology: Chronology, gaps: [Span], between: Break, reading: Reading) -> Bool {
  (every gap in reading.years {
    gaps.has(gap)
      and dates_all_of_each_group(chronology, between)
      and parts(chronology, between, gap.first, gap.last)
  })
    and (every gap in gaps {
      if dates_all_of_each_group(chronology, between)
          and parts(chronology, between, gap.first, gap.last) {
        reading.years.has(gap)
      }
    })
    and (reading.answer == :no)
      == (dates_some_of_each_group(chronology, between)
        and every gap in gaps { not parts(chronology, between, gap.first, gap.last) })
}

// `gaps` are the site's under this chronology. The answer is yes if one of them comes after all of
// the earlier styles and before all of the later ones.
fn break_under(chronology: Chronology, gaps: [Span], between: Break) -> Reading {
  claim result.chronology_id == chronology.id
  claim (result.answer == :yes) == (result.years.size > 0)
  claim every gap in result.years { gaps.has(gap) }
  claim picks_from(chronology, gaps, between, result)
  claim result.answer != :yes or leaves_a_year_in(chronology, between)

  undecided = Reading { chronology_id: chronology.id, answer: :unknown }
  ends = between.earlier_styles.filter_map(id => chronology.spans.get(id)?.last)
  starts = between.later_styles.filter_map(id => chronology.spans.get(id)?.first)
  last_before = ends.max() else return undecided
  first_after = starts.min() else return undecided

  prove dates_some_of_each_group(chronology, between)
  prove every first: Int {
    (last_before < first) == every id in between.earlier_styles {
      if chronology.spans.get(id) is some(span) { span.last < first }
    }
  }

  prove every last: Int {
    (last < first_after) == every id in between.later_styles {
      if chronology.spans.get(id) is some(span) { last < span.first }
    }
  }

  prove every gap in gaps {
    parts(chronology, between, gap.first, gap.last)
      == (last_before < gap.first and gap.last < first_after)
  }

  // Dating more styles could close a gap but never open one, so only a yes needs them all.
  separating = gaps.filter(gap => last_before < gap.first and gap.last < first_after)
  if separating.is_empty() { return Reading { chronology_id: chronology.id, answer: :no } }
  prove gaps.has(separating[0])
    and parts(chronology, between, separating[0].first, separating[0].last)
  if ends.size < between.earlier_styles.size or starts.size < between.later_styles.size {
    return undecided
  }

  Reading { chronology_id: chronology.id, answer: :yes, years: separating }
}
