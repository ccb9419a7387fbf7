// Lemmas for the claims about abandonments.
part of abandonments

// A chronology says yes to a break that it shows itself.
proof fn own_break_is_confirmed(
  compared: [Chronology],
  sifted: Sifted,
  one: Abandonment,
  i: Int,
  year: Year,
) {
  require 0 <= i < compared.size, has_each_answer(compared, sifted, one)
  claim if compared[i].is_in_gap(sifted, year)
      and is_break_at(compared[i], sifted, year, one.between) {
    has_year(one.readings[i].years, year)
  }
}

// So every entry has a yes, and any no disputes it.
proof fn has_a_yes(compared: [Chronology], sifted: Sifted, one: Abandonment) {
  require has_each_answer(compared, sifted, one), is_shown(compared, sifted, one.between)
  claim any reading in one.readings { reading.answer == :yes }

  prove every i in 0..compared.size {
    every year: Year {
      if compared[i].is_in_gap(sifted, year)
          and is_break_at(compared[i], sifted, year, one.between) {
        one.readings[i].answer == :yes
      }
    }
  } by {
    own_break_is_confirmed(compared, sifted, one, i, year)
  }
}

spec fn has_every_gap(compared: [Chronology], sifted: Sifted, listed: [Abandonment]) -> Bool {
  every i in 0..compared.size {
    every year: Year {
      if compared[i].is_in_gap(sifted, year) {
        any one in listed {
          i < one.readings.size and has_year(one.readings[i].years, year)
        }
      }
    }
  }
}

proof fn covering_loses_no_gap(
  compared: [Chronology],
  sifted: Sifted,
  all: [Abandonment],
  listed: [Abandonment],
) {
  require has_every_gap(compared, sifted, all)
  require every one in all {
    any other in listed { is_covered_by(one, other) }
  }

  claim has_every_gap(compared, sifted, listed)
}

// A yes has a gap, which the other entry must have too, and a no stays a no.
proof fn only_a_dispute_covers_one(
  compared: [Chronology],
  sifted: Sifted,
  one: Abandonment,
  other: Abandonment,
) {
  require has_each_answer(compared, sifted, one), has_each_answer(compared, sifted, other)
  claim if one.verdict == :disputed and is_covered_by(one, other) { other.verdict == :disputed }

  prove every i in 0..compared.size {
    if is_covered_by(one, other) and one.readings[i].answer == :yes {
      other.readings[i].years.has(one.readings[i].years[0]) and other.readings[i].answer == :yes
    }
  }
}
