// Asks several chronologies whether two sites could have been inhabited at once.
import ./dating { Chronology, StyleCount }
import ./occupation { has_year }
import ./undated { can_rule_out, datable, dates_every_datable_style }
import ./verdicts { Answer, Reading }
import ./years { Year }

// There's a reading for each rival, in order.
pub fn overlaps(compared: [Chronology], ours: [StyleCount], theirs: [StyleCount]) -> List<Reading> {
  claim result.size == compared.size
  claim every i in 0..compared.size { is_overlap_under(compared[i], ours, theirs, result[i]) }
  claim every i in 0..compared.size {
    (result[i].answer == :no)
      == (result[i].years.size == 0
        and dates_every_datable_style(compared[i], compared, ours)
        and dates_every_datable_style(compared[i], compared, theirs))
  }

  (our_datable, their_datable) = (datable(compared, ours), datable(compared, theirs))
  compared.map(chronology => {
    may_say_no = can_rule_out(chronology, our_datable) and can_rule_out(chronology, their_datable)
    overlap_under(chronology, ours, theirs, may_say_no)
  })
}

// The reading has exactly the years that this one chronology allows to both sites, and it's a yes
// exactly if there are any.
spec fn is_overlap_under(
  chronology: Chronology,
  ours: [StyleCount],
  theirs: [StyleCount],
  reading: Reading,
) -> Bool {
  reading.chronology_id == chronology.id
    and (reading.answer == :yes) == (reading.years.size > 0)
    and every year: Year {
      has_year(reading.years, year)
        == (chronology.allows(ours, year) and chronology.allows(theirs, year))
    }
}

fn overlap_under(
  chronology: Chronology,
  ours: [StyleCount],
  theirs: [StyleCount],
  may_say_no: Bool,
) -> Reading {
  claim is_overlap_under(chronology, ours, theirs, result)
  claim (result.answer == :no) == (result.years.size == 0 and may_say_no)

  shared = occupation.shared_periods(chronology.spans_of(ours), chronology.spans_of(theirs))
  answer: Answer = if not shared.is_empty() { :yes } else if may_say_no { :no } else { :unknown }
  Reading { chronology_id: chronology.id, answer, years: shared }
}
