// Asks several chronologies whether a site was abandoned.
part proofs/abandonments

import json { Json }
import ./break_readings { are_readings_of, fills, leaves_a_year_in, readings_of }
import ./breaks { Break, breaks_among, is_break_at, is_shown }
import ./covering { are_picked_in_order, is_covered_by, none_covers_another, without_covered }
import ./dating { Chronology, Sifted, StyleCount }
import ./occupation { has_year }
import ./verdicts { Reading, Verdict, verdict_of }
import ./years { Span, Year }

pub data Abandonment is Json { between: Break, verdict: Verdict, readings: List<Reading> }

spec fn has_each_answer(compared: [Chronology], sifted: Sifted, abandonment: Abandonment) -> Bool {
  are_readings_of(compared, sifted, abandonment.between, abandonment.readings)
    and abandonment.verdict == verdict_of(abandonment.readings)
}

// Returns the breaks that the rivals show, apart from any that another of them covers.
pub fn abandonments_at(compared: [Chronology], sifted: Sifted) -> List<Abandonment> {
  claim every abandonment in result { has_each_answer(compared, sifted, abandonment) }

  // None is made up or repeated, and one is only left out if a listed one covers it.
  claim every abandonment in result { is_shown(compared, sifted, abandonment.between) }
  claim every i in 0..result.size {
    every j in i + 1..result.size { result[i].between != result[j].between }
  }

  claim are_picked_in_order(result, candidates(compared, sifted))
  claim none_covers_another(result)
  claim every candidate in candidates(compared, sifted) {
    any abandonment in result { is_covered_by(candidate, abandonment) }
  }

  // No dispute is hidden.
  claim every candidate in candidates(compared, sifted) {
    every abandonment in result {
      if candidate.verdict == :disputed and is_covered_by(candidate, abandonment) {
        abandonment.verdict == :disputed
      }
    }
  }

  // No rival's gap is lost.
  claim every i in 0..compared.size {
    every year: Year {
      if compared[i].is_in_gap(sifted, year) {
        any abandonment in result { has_year(abandonment.readings[i].years, year) }
      }
    }
  }

  // Nobody is cited as agreeing unless their own dates leave a year between all of those styles.
  claim every abandonment in result {
    abandonment.verdict != :agreed
      or every rival in compared { leaves_a_year_in(rival, abandonment.between) }
  }

  // A rival that has the site inhabited all through an abandonment, and never empty, disputes it.
  claim every abandonment in result {
    every rival in compared {
      if fills(rival, sifted, abandonment.readings)
          and every year: Year { not rival.is_in_gap(sifted, year) } {
        abandonment.verdict == :disputed
      }
    }
  }

  shown = candidates(compared, sifted)
  spec all = shown
  listed = without_covered(shown)
  proof covering_loses_no_gap(compared, sifted, all, listed)
  prove every candidate in all {
    every abandonment in listed {
      if candidate.verdict == :disputed and is_covered_by(candidate, abandonment) {
        abandonment.verdict == :disputed
      }
    }
  } by {
    only_a_dispute_covers_one(compared, sifted, candidate, abandonment)
  }

  prove every abandonment in listed {
    every rival in compared {
      if fills(rival, sifted, abandonment.readings)
          and every year: Year { not rival.is_in_gap(sifted, year) } {
        abandonment.verdict == :disputed
      }
    }
  } by {
    has_a_yes(compared, sifted, abandonment)
  }

  listed
}

// Returns each break that any rival shows, with a reading for each rival, in order.
fn candidates(compared: [Chronology], sifted: Sifted) -> List<Abandonment> {
  claim every abandonment in result { has_each_answer(compared, sifted, abandonment) }

  // None is made up, listed twice or left out.
  claim every abandonment in result { is_shown(compared, sifted, abandonment.between) }
  claim every i in 0..result.size {
    every j in i + 1..result.size { result[i].between != result[j].between }
  }

  claim every i in 0..compared.size {
    every year: Year {
      if compared[i].is_in_gap(sifted, year) {
        any abandonment in result {
          is_break_at(compared[i], sifted, year, abandonment.between)
            and has_year(abandonment.readings[i].years, year)
        }
      }
    }
  }

  // Nobody is cited as agreeing unless their own dates leave a year between all of those styles.
  claim every abandonment in result {
    abandonment.verdict != :agreed
      or every rival in compared { leaves_a_year_in(rival, abandonment.between) }
  }

  gaps = compared.map(chronology => chronology.gaps_of(sifted))
  breaks = breaks_among(compared, sifted, gaps)
  if breaks.is_empty() { return [] }

  periods = compared.map(chronology => chronology.periods_of(sifted.assemblage))
  var listed = List<Abandonment>()
  for at, between in breaks {
    invariant listed.size == at
    invariant every k in 0..at { listed[k].between == breaks[k] }
    invariant every abandonment in listed { has_each_answer(compared, sifted, abandonment) }

    readings = readings_of(compared, sifted, gaps, periods, between)
    listed.push(Abandonment { between, verdict: verdict_of(readings), readings })
  }

  prove every i in 0..compared.size {
    every year: Year {
      if compared[i].is_in_gap(sifted, year) {
        any abandonment in listed {
          is_break_at(compared[i], sifted, year, abandonment.between)
            and has_year(abandonment.readings[i].years, year)
        }
      }
    }
  } by {
    prove every k in 0..breaks.size {
      if compared[i].is_in_gap(sifted, year) and is_break_at(compared[i], sifted, year, breaks[k]) {
        has_year(listed[k].readings[i].years, year)
      }
    } by {
      own_break_is_confirmed(compared, sifted, listed[k], i, year)
    }
  }

  listed
}
