// Asks several chronologies whether a site was abandoned.
part proofs/rivals

import json { Json }
import ./dating { Chronology, Sifted, StyleCount }
import ./occupation { has_year }
import ./verdicts { Reading, Verdict, verdict_of }
import ./years { Span, Year }

// A gap is known by the styles on each side of it, and not by its years. So chronologies that put
// the same break in the pottery at different dates still agree that the site was abandoned.
pub data Break { earlier_styles: List<Int>, later_styles: List<Int> }

pub data Abandonment is Json { between: Break, verdict: Verdict, readings: List<Reading> }

// Returns the breaks that the rivals show, apart from any that another of them covers.
pub fn abandonments(compared: [Chronology], sifted: Sifted) -> List<Abandonment> {
  claim every abandonment in result { has_each_answer(compared, sifted, abandonment) }

  // None is made up or repeated, and one is only left out if a listed one covers it.
  claim every abandonment in result { is_shown(compared, sifted, abandonment.between) }
  claim every i in 0..result.size {
    every j in i + 1..result.size { result[i].between != result[j].between }
  }

  claim are_picked_in_order(result, candidates(compared, sifted))
  claim none_covers_another(result)
  claim every candidate in candidates(compared, sifted) {
    any abandonment in result { is_covered_by(candidate, abandonment) }
  }

  // No dispute is hidden.
  claim every candidate in candidates(compared, sifted) {
    every abandonment in result {
      if candidate.verdict == :disputed and is_covered_by(candidate, abandonment) {
        abandonment.verdict == :disputed
      }
    }
  }

  // No rival's gap is lost.
  claim every i in 0..compared.size {
    every year: Year {
      if compared[i].is_in_gap(sifted, year) {
        any abandonment in result { has_year(abandonment.readings[i].years, year) }
      }
    }
  }

  // Nobody is cited as agreeing unless their own dates leave a year between all of those styles.
  claim every abandonment in result {
    abandonment.verdict != :agreed
      or every rival in compared { leaves_a_year_in(rival, abandonment.between) }
  }

  // A rival that has the site inhabited all through an abandonment, and never empty, disputes it.
  claim every abandonment in result {
    every rival in compared {
      if fills(rival, sifted, abandonment.readings)
          and every year: Year { not rival.is_in_gap(sifted, year) } {
        abandonment.verdict == :disputed
      }
    }
  }

  shown = candidates(compared, sifted)
  spec all = shown
  listed = without_covered(shown)
  proof covering_loses_no_gap(compared, sifted, all, listed)
  prove every candidate in all {
    every abandonment in listed {
      if candidate.verdict == :disputed and is_covered_by(candidate, abandonment) {
        abandonment.verdict == :disputed
      }
    }
  } by {
    only_a_dispute_covers_one(compared, sifted, candidate, abandonment)
  }

  prove every abandonment in listed {
    every rival in compared {
      if fills(rival, sifted, abandonment.readings)
          and every year: Year { not rival.is_in_gap(sifted, year) } {
        abandonment.verdict == :disputed
      }
    }
  } by {
    has_a_yes(compared, sifted, abandonment)
  }

  listed
}

// Under each chronology, `other` has all of this one's gaps, is only unknown if this one is, and is
// a no if this one is.
spec fn is_covered_by(one: Abandonment, other: Abandonment) -> Bool {
  one.readings.size == other.readings.size and every i in 0..one.readings.size {
    (every gap in one.readings[i].years { other.readings[i].years.has(gap) })
      and (one.readings[i].answer == :unknown or other.readings[i].answer != :unknown)
      and (one.readings[i].answer != :no or other.readings[i].answer == :no)
  }
}

spec fn none_covers_another(listed: [Abandonment]) -> Bool {
  every i in 0..listed.size {
    every j in 0..listed.size { i == j or not is_covered_by(listed[i], listed[j]) }
  }
}

spec fn are_picked_in_order(picked: [Abandonment], all: [Abandonment]) -> Bool {
  (every one in picked { all.has(one) }) and every i in 0..picked.size {
    every j in i + 1..picked.size { comes_before(all, picked[i], picked[j]) }
  }
}

spec fn comes_before(all: [Abandonment], one: Abandonment, other: Abandonment) -> Bool {
  any i in 0..all.size {
    any j in i + 1..all.size { all[i] == one and all[j] == other }
  }
}

fn Abandonment.covers(self, other: Abandonment) -> Bool {
  require @readings.size == other.readings.size
  claim result == is_covered_by(other, self)

  for i, theirs in other.readings {
    ours = @readings[i]
    if ours.answer == :unknown and theirs.answer != :unknown { return false }
    if theirs.answer == :no and ours.answer != :no { return false }
    if not theirs.years.all(gap => ours.years.has(gap)) { return false }
  }

  true
}

fn is_covered_by_another(listed: [Abandonment], at: Int) -> Bool {
  require 0 <= at < listed.size
  claim result == any i in 0..listed.size { i != at and is_covered_by(listed[at], listed[i]) }

  // There can be thousands of entries, and looking for just one gap rules out nearly all of them.
  one = listed[at]
  rival = one.readings.find_where(reading => reading.answer == :yes) else panic("a rival shows it")
  gap = one.readings[rival].years[0]
  for i, other in listed {
    if i != at and other.readings[rival].years.has(gap) and other.covers(one) { return true }
  }

  false
}

fn without_covered(take all: List<Abandonment>) -> List<Abandonment> {
  claim are_picked_in_order(result, old all)
  claim none_covers_another(result)
  claim every one in old all {
    any other in result { is_covered_by(one, other) }
  }

  var at = 0
  while at < all.size {
    // No entry covers one that has been kept.
    invariant every done in 0..at {
      every i in 0..all.size { i == done or not is_covered_by(all[done], all[i]) }
    }

    // Whatever covers a removed entry also covers those that it did.
    invariant every one in old all {
      any other in all { is_covered_by(one, other) }
    }

    if is_covered_by_another(all, at) { _ = all.remove(at) } else { at += 1 }
  }

  all
}

// Returns each break that any rival shows, with a reading for each rival, in order.
fn candidates(compared: [Chronology], sifted: Sifted) -> List<Abandonment> {
  claim every abandonment in result { has_each_answer(compared, sifted, abandonment) }

  // None is made up, listed twice or left out.
  claim every abandonment in result { is_shown(compared, sifted, abandonment.between) }
  claim every i in 0..result.size {
    every j in i + 1..result.size { result[i].between != result[j].between }
  }

  claim every i in 0..compared.size {
    every year: Year {
      if compared[i].is_in_gap(sifted, year) {
        any abandonment in result {
          is_break_at(compared[i], sifted, year, abandonment.between)
            and has_year(abandonment.readings[i].years, year)
        }
      }
    }
  }

  // Nobody is cited as agreeing unless their own dates leave a year between all of those styles.
  claim every abandonment in result {
    abandonment.verdict != :agreed
      or every rival in compared { leaves_a_year_in(rival, abandonment.between) }
  }

  gaps = compared.map(chronology => chronology.gaps_of(sifted))
  breaks = breaks_among(compared, sifted, gaps)
  if breaks.is_empty() { return [] }

  periods = compared.map(chronology => chronology.periods_of(sifted.assemblage))
  var listed = List<Abandonment>()
  for at, between in breaks {
    invariant listed.size == at
    invariant every k in 0..at { listed[k].between == breaks[k] }
    invariant every abandonment in listed { has_each_answer(compared, sifted, abandonment) }

    listed.push(abandonment_at(compared, sifted, gaps, periods, between))
  }

  prove every i in 0..compared.size {
    every year: Year {
      if compared[i].is_in_gap(sifted, year) {
        any abandonment in listed {
          is_break_at(compared[i], sifted, year, abandonment.between)
            and has_year(abandonment.readings[i].years, year)
        }
      }
    }
  } by {
    prove every k in 0..breaks.size {
      if compared[i].is_in_gap(sifted, year) and is_break_at(compared[i], sifted, year, breaks[k]) {
        has_year(listed[k].readings[i].years, year)
      }
    } by {
      own_break_is_confirmed(compared[i], sifted, year, breaks[k], listed[k].readings[i])
    }
  }

  listed
}

// It has each rival's own reading, in order, and their verdict. A rival that dates no style of one
// of the groups says no exactly if it fills the years of every yes.
spec fn has_each_answer(compared: [Chronology], sifted: Sifted, abandonment: Abandonment) -> Bool {
  abandonment.readings.size == compared.size
    and abandonment.verdict == verdict_of(abandonment.readings)
    and every i in 0..compared.size {
      is_gap_under(compared[i], sifted, abandonment.readings[i])
        and is_break_under(compared[i], sifted, abandonment.between, abandonment.readings[i])
        and if not dates_some_of_each_group(compared[i], abandonment.between) {
          (abandonment.readings[i].answer == :no)
            == fills(compared[i], sifted, abandonment.readings)
        }
    }
}

// By this chronology's dates, every year in the readings is in the span of a find, even a stray.
spec fn fills(chronology: Chronology, sifted: Sifted, readings: [Reading]) -> Bool {
  every reading in readings {
    every year: Year {
      if has_year(reading.years, year) { chronology.allows(sifted.assemblage, year) }
    }
  }
}

spec fn leaves_a_year_in(chronology: Chronology, between: Break) -> Bool {
  every earlier in between.earlier_styles {
    every later in between.later_styles {
      chronology.spans.get(earlier) is some(before)
        and chronology.spans.get(later) is some(after)
        and years.after(before.last) < after.first
    }
  }
}

// This one chronology allows none of the reading's years, and it's a yes exactly if there are any.
spec fn is_gap_under(chronology: Chronology, sifted: Sifted, reading: Reading) -> Bool {
  reading.chronology_id == chronology.id
    and (reading.answer == :yes) == (reading.years.size > 0)
    and every year: Year {
      if has_year(reading.years, year) { not chronology.allows(sifted.assemblage, year) }
    }
}

// A yes needs all of the break's styles to be dated, and has just the years of the site's gaps that
// part them. If some of each group are dated, it's a no exactly if there's no such year.
spec fn is_break_under(
  chronology: Chronology,
  sifted: Sifted,
  between: Break,
  reading: Reading,
) -> Bool {
  (every year: Year {
    has_year(reading.years, year)
      == (dates_all_of_each_group(chronology, between)
        and chronology.is_in_gap(sifted, year)
        and parts(chronology, between, year, year))
  })
    and if dates_some_of_each_group(chronology, between) {
      (reading.answer == :no) == every year: Year {
        not (chronology.is_in_gap(sifted, year) and parts(chronology, between, year, year))
      }
    }
}

// The earlier styles that it dates all end before `first`, and the later ones begin after `last`.
spec fn parts(chronology: Chronology, between: Break, first: Int, last: Int) -> Bool {
  (every id in between.earlier_styles {
    if chronology.spans.get(id) is some(span) { span.last < first }
  })
    and every id in between.later_styles {
      if chronology.spans.get(id) is some(span) { last < span.first }
    }
}

spec fn dates_some_of_each_group(chronology: Chronology, between: Break) -> Bool {
  (any id in between.earlier_styles { chronology.spans.has(id) })
    and any id in between.later_styles { chronology.spans.has(id) }
}

spec fn dates_all_of_each_group(chronology: Chronology, between: Break) -> Bool {
  dates_some_of_each_group(chronology, between)
    and (every id in between.earlier_styles { chronology.spans.has(id) })
    and every id in between.later_styles { chronology.spans.has(id) }
}

// Its groups are exactly the site's styles that this chronology puts before and after that year,
// apart from strays.
spec fn is_break_at(chronology: Chronology, sifted: Sifted, year: Int, between: Break) -> Bool {
  every id: Int {
    between.earlier_styles.has(id)
        == (has_style(sifted, id) and chronology.spans.get(id) is some(span) and span.last < year)
      and between.later_styles.has(id)
        == (has_style(sifted, id) and chronology.spans.get(id) is some(span) and span.first > year)
  }
}

// The site has that style, and it isn't a stray.
spec fn has_style(sifted: Sifted, id: Int) -> Bool {
  any count in sifted.assemblage { count.style_id == id and count.finds >= sifted.min_finds }
}

// It's the break at a gap that one of the rivals has.
spec fn is_shown(compared: [Chronology], sifted: Sifted, between: Break) -> Bool {
  any rival in compared {
    any year: Year {
      rival.is_in_gap(sifted, year) and is_break_at(rival, sifted, year, between)
    }
  }
}

spec fn are_gaps_of(chronology: Chronology, sifted: Sifted, gaps: [Span]) -> Bool {
  every year: Year { has_year(gaps, year) == chronology.is_in_gap(sifted, year) }
}

spec fn are_periods_of(chronology: Chronology, assemblage: [StyleCount], periods: [Span]) -> Bool {
  occupation.are_apart(periods) and every year: Year {
    has_year(periods, year) == chronology.allows(assemblage, year)
  }
}

// Returns the break at each gap, once. `gaps` has the site's under each rival.
fn breaks_among(compared: [Chronology], sifted: Sifted, gaps: [List<Span>]) -> List<Break> {
  proved require gaps.size == compared.size
  proved require every i in 0..compared.size { are_gaps_of(compared[i], sifted, gaps[i]) }
  claim every between in result { is_shown(compared, sifted, between) }
  claim every i in 0..result.size {
    every j in i + 1..result.size { result[i] != result[j] }
  }

  claim every i in 0..compared.size {
    every year: Year {
      if has_year(gaps[i], year) {
        any between in result { is_break_at(compared[i], sifted, year, between) }
      }
    }
  }

  var breaks = Set<Break>()
  for i, chronology in compared {
    invariant every between in breaks { is_shown(compared, sifted, between) }
    invariant every done in 0..i { lists_each(breaks, compared[done], sifted, gaps[done]) }

    for j, gap in gaps[i] {
      invariant every between in breaks { is_shown(compared, sifted, between) }
      invariant every done in 0..i { lists_each(breaks, compared[done], sifted, gaps[done]) }
      invariant lists_each(breaks, chronology, sifted, gaps[i][..j])

      prove every year: Year {
        if gap.first <= year <= gap.last { has_year(gaps[i], year) }
      }

      prove chronology.is_in_gap(sifted, gap.first)
      between = break_at(chronology, sifted, gap)
      prove is_break_at(chronology, sifted, gap.first, between)
      prove is_shown(compared, sifted, between)
      breaks.add(between)
    }
  }

  breaks.keys()
}

// The break at each of these gaps is among them.
spec fn lists_each(
  breaks: Set<Break>,
  chronology: Chronology,
  sifted: Sifted,
  gaps: [Span],
) -> Bool {
  every year: Year {
    if has_year(gaps, year) {
      any between in breaks { is_break_at(chronology, sifted, year, between) }
    }
  }
}

fn break_at(chronology: Chronology, sifted: Sifted, gap: Span) -> Break {
  proved require every year: Year {
    if gap.first <= year <= gap.last { not chronology.allows(sifted.assemblage, year) }
  }

  claim every year: Year {
    if gap.first <= year <= gap.last { is_break_at(chronology, sifted, year, result) }
  }

  proof dating.styles_keep_clear(chronology, sifted.assemblage, gap)
  var between = Break { earlier_styles: [], later_styles: [] }
  for count in sifted.assemblage {
    if count.finds < sifted.min_finds { continue }
    span = chronology.spans.get(count.style_id) else continue
    edit side = if span.last < gap.first { between.earlier_styles } else { between.later_styles }
    side.push(count.style_id)
  }

  between
}

// `gaps` and `periods` have the site's under each rival. The periods include its strays.
fn abandonment_at(
  compared: [Chronology],
  sifted: Sifted,
  gaps: [List<Span>],
  periods: [List<Span>],
  between: Break,
) -> Abandonment {
  proved require gaps.size == compared.size
  proved require every i in 0..compared.size { are_gaps_of(compared[i], sifted, gaps[i]) }
  proved require periods.size == compared.size
  proved require every i in 0..compared.size {
    are_periods_of(compared[i], sifted.assemblage, periods[i])
  }

  proved require is_shown(compared, sifted, between)
  claim result.between == between
  claim has_each_answer(compared, sifted, result)
  claim result.verdict != :agreed or every rival in compared { leaves_a_year_in(rival, between) }

  var readings = List.filled_by(compared.size, i => break_under(compared[i], gaps[i], between))
  prove every i in 0..compared.size {
    is_break_under(compared[i], sifted, between, readings[i])
  } by {
    whole_gaps_part_styles(compared[i], sifted, gaps[i], between, readings[i])
  }

  // A rival that can't place the break can still have the site inhabited in all of its years.
  for at, rival in compared {
    if readings[at].answer == :unknown
        and fills_every_yes(periods[at], readings)
        and not can_place(rival, between) {
      readings[at].answer = :no
    }
  }

  Abandonment { between, verdict: verdict_of(readings), readings }
}

fn fills_every_yes(periods: [Span], readings: [Reading]) -> Bool {
  proved require occupation.are_apart(periods)
  claim result == every reading in readings {
    every year: Year {
      if has_year(reading.years, year) { has_year(periods, year) }
    }
  }

  readings.all(reading => reading.years.all(gap => occupation.has_every_year(periods, gap)))
}

fn can_place(chronology: Chronology, between: Break) -> Bool {
  between.earlier_styles.any(id => chronology.spans.has(id))
    and between.later_styles.any(id => chronology.spans.has(id))
}

// What `is_break_under` says of years, said of whole gaps.
spec fn picks_from(chronology: Chronology, gaps: [Span], between: Break, reading: Reading) -> Bool {
  (every gap in reading.years {
    gaps.has(gap)
      and dates_all_of_each_group(chronology, between)
      and parts(chronology, between, gap.first, gap.last)
  })
    and (every gap in gaps {
      if dates_all_of_each_group(chronology, between)
          and parts(chronology, between, gap.first, gap.last) {
        reading.years.has(gap)
      }
    })
    and (reading.answer == :no)
      == (dates_some_of_each_group(chronology, between)
        and every gap in gaps { not parts(chronology, between, gap.first, gap.last) })
}

// `gaps` are the site's under this chronology. The answer is yes if one of them comes after all of
// the earlier styles and before all of the later ones.
fn break_under(chronology: Chronology, gaps: [Span], between: Break) -> Reading {
  claim result.chronology_id == chronology.id
  claim (result.answer == :yes) == (result.years.size > 0)
  claim every gap in result.years { gaps.has(gap) }
  claim picks_from(chronology, gaps, between, result)
  claim result.answer != :yes or leaves_a_year_in(chronology, between)

  undecided = Reading { chronology_id: chronology.id, answer: :unknown }
  ends = between.earlier_styles.filter_map(id => chronology.spans.get(id)?.last)
  starts = between.later_styles.filter_map(id => chronology.spans.get(id)?.first)
  last_before = ends.max() else return undecided
  first_after = starts.min() else return undecided

  prove dates_some_of_each_group(chronology, between)
  prove every first: Int {
    (last_before < first) == every id in between.earlier_styles {
      if chronology.spans.get(id) is some(span) { span.last < first }
    }
  }

  prove every last: Int {
    (last < first_after) == every id in between.later_styles {
      if chronology.spans.get(id) is some(span) { last < span.first }
    }
  }

  prove every gap in gaps {
    parts(chronology, between, gap.first, gap.last)
      == (last_before < gap.first and gap.last < first_after)
  }

  // Dating more styles could close a gap but never open one, so only a yes needs them all.
  separating = gaps.filter(gap => last_before < gap.first and gap.last < first_after)
  if separating.is_empty() { return Reading { chronology_id: chronology.id, answer: :no } }
  prove gaps.has(separating[0])
    and parts(chronology, between, separating[0].first, separating[0].last)
  if ends.size < between.earlier_styles.size or starts.size < between.later_styles.size {
    return undecided
  }

  Reading { chronology_id: chronology.id, answer: :yes, years: separating }
}
