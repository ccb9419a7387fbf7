// Puts one question to several chronologies, and says whether the answer depends on which is
// chosen. Each answers from its own spans alone, and only the answers are compared.
import json { Json }
import ./dating { Chronology, StyleCount }
import ./occupation { covers }
import ./years { Span, Year }

// It's unknown if the chronology doesn't date enough of the styles to say.
pub type Answer = yes | no | unknown

// One chronology's answer. If that's yes, `years` says when.
pub data Reading is Json { chronology_id: Int, answer: Answer, years: List<Span> = [] }

pub type Verdict = agreed | disputed | unopposed | rejected | unknown
pub Verdict is Json

table verdict_given(some_yes: Bool, some_no: Bool, some_unknown: Bool) -> Verdict {
  true  | true  | _     => :disputed
  true  | false | false => :agreed
  true  | false | true  => :unopposed
  false | true  | false => :rejected
  false | _     | _     => :unknown
}

pub fn verdict(readings: [Reading]) -> Verdict {
  claim (result == :agreed)
    == (readings.size > 0 and every reading in readings { reading.answer == :yes })
  claim (result == :rejected)
    == (readings.size > 0 and every reading in readings { reading.answer == :no })
  claim (result == :disputed) == any one in readings {
    any other in readings { one.answer == :yes and other.answer == :no }
  }

  claim (result == :unopposed)
    == ((any reading in readings { reading.answer == :yes })
      and (any reading in readings { reading.answer == :unknown })
      and every reading in readings { reading.answer != :no })

  verdict_given(
    readings.any(reading => reading.answer == :yes),
    readings.any(reading => reading.answer == :no),
    readings.any(reading => reading.answer == :unknown),
  )
}

// ## Contemporaries

// Could two sites have been inhabited at once? There's a reading for each rival, in order.
pub fn overlaps(rivals: [Chronology], ours: [StyleCount], theirs: [StyleCount]) -> List<Reading> {
  claim result.size == rivals.size
  claim every i in 0..rivals.size { is_overlap_under(rivals[i], ours, theirs, result[i]) }
  claim every i in 0..rivals.size {
    (result[i].answer == :no)
      == (result[i].years.size == 0
        and dates_enough(rivals[i], rivals, ours)
        and dates_enough(rivals[i], rivals, theirs))
  }

  (our_datable, their_datable) = (datable(rivals, ours), datable(rivals, theirs))
  rivals.map(chronology => {
    can_rule_out = dates_all(chronology, our_datable) and dates_all(chronology, their_datable)
    overlap_under(chronology, ours, theirs, can_rule_out)
  })
}

// The reading has exactly the years that this one chronology allows to both sites, and it's a yes
// exactly if there are any.
spec fn is_overlap_under(
  chronology: Chronology,
  ours: [StyleCount],
  theirs: [StyleCount],
  reading: Reading,
) -> Bool {
  reading.chronology_id == chronology.id
    and (reading.answer == :yes) == (reading.years.size > 0)
    and every year: Year {
      covers(reading.years, year)
        == (chronology.allows(ours, year) and chronology.allows(theirs, year))
    }
}

// It dates something at the site, and every style there that any rival does.
spec fn dates_enough(
  chronology: Chronology,
  rivals: [Chronology],
  assemblage: [StyleCount],
) -> Bool {
  (any count in assemblage { chronology.spans.has(count.style_id) }) and every count in assemblage {
    chronology.spans.has(count.style_id)
      or every rival in rivals { not rival.spans.has(count.style_id) }
  }
}

fn overlap_under(
  chronology: Chronology,
  ours: [StyleCount],
  theirs: [StyleCount],
  can_rule_out: Bool,
) -> Reading {
  claim is_overlap_under(chronology, ours, theirs, result)
  claim (result.answer == :no) == (result.years.size == 0 and can_rule_out)

  shared = occupation.shared_periods(chronology.spans_of(ours), chronology.spans_of(theirs))
  answer: Answer = if not shared.is_empty() { :yes } else if can_rule_out { :no } else { :unknown }
  Reading { chronology_id: chronology.id, answer, years: shared }
}

// The styles that any rival dates. A plain ware that none of them does isn't held against each, or
// no overlap could ever be ruled out.
fn datable(rivals: [Chronology], assemblage: [StyleCount]) -> List<Int> {
  claim every id: Int {
    result.has(id)
      == ((any count in assemblage { count.style_id == id })
        and any rival in rivals { rival.spans.has(id) })
  }

  assemblage.map(count => count.style_id).filter(id => rivals.any(rival => rival.spans.has(id)))
}

// It's false if there are none, since there's then no evidence to go by.
fn dates_all(chronology: Chronology, style_ids: [Int]) -> Bool {
  not style_ids.is_empty() and style_ids.all(id => chronology.spans.has(id))
}

// ## Abandonments

// A gap is known by the styles on each side of it, and not by its years. So chronologies that put
// the same break in the pottery at different dates still agree that the site was abandoned.
pub data Break { earlier_styles: List<Int>, later_styles: List<Int> }

pub data Abandonment is Json { between: Break, verdict: Verdict, readings: List<Reading> }

// Returns each break that any rival shows, with a reading for each rival, in order.
pub fn abandonments(rivals: [Chronology], assemblage: [StyleCount]) -> List<Abandonment> {
  claim every abandonment in result {
    abandonment.readings.size == rivals.size
      and abandonment.verdict == verdict(abandonment.readings)
      and every i in 0..rivals.size { is_gap_under(rivals[i], assemblage, abandonment.readings[i]) }
  }

  gaps = rivals.map(chronology => chronology.gaps_of(assemblage))
  var breaks = Set<Break>()
  for i, chronology in rivals {
    for gap in gaps[i] { breaks.add(break_at(chronology, assemblage, gap)) }
  }

  breaks.keys().map(between => {
    readings = List.filled_by(rivals.size, i => break_under(rivals[i], gaps[i], between))
    Abandonment { between, verdict: verdict(readings), readings }
  })
}

// This one chronology allows none of the reading's years, and it's a yes exactly if there are any.
spec fn is_gap_under(chronology: Chronology, assemblage: [StyleCount], reading: Reading) -> Bool {
  reading.chronology_id == chronology.id
    and (reading.answer == :yes) == (reading.years.size > 0)
    and every year: Year {
      if covers(reading.years, year) { not chronology.allows(assemblage, year) }
    }
}

fn break_at(chronology: Chronology, assemblage: [StyleCount], gap: Span) -> Break {
  var between = Break { earlier_styles: [], later_styles: [] }
  for count in assemblage {
    span = chronology.spans.get(count.style_id) else continue
    edit side = if span.last < gap.first { between.earlier_styles } else { between.later_styles }
    side.push(count.style_id)
  }

  between
}

// `gaps` are the site's under this chronology. The answer is yes if one of them comes after all of
// the earlier styles and before all of the later ones.
fn break_under(chronology: Chronology, gaps: [Span], between: Break) -> Reading {
  claim result.chronology_id == chronology.id
  claim (result.answer == :yes) == (result.years.size > 0)
  claim every gap in result.years { gaps.has(gap) }

  undecided = Reading { chronology_id: chronology.id, answer: :unknown }
  ends = between.earlier_styles.filter_map(id => chronology.spans.get(id)?.last)
  starts = between.later_styles.filter_map(id => chronology.spans.get(id)?.first)
  last_before = ends.max() else return undecided
  first_after = starts.min() else return undecided

  // Dating more styles could close a gap but never open one, so only a yes needs them all.
  separating = gaps.filter(gap => last_before < gap.first and gap.last < first_after)
  if separating.is_empty() { return Reading { chronology_id: chronology.id, answer: :no } }
  if ends.size < between.earlier_styles.size or starts.size < between.later_styles.size {
    return undecided
  }

  Reading { chronology_id: chronology.id, answer: :yes, years: separating }
}
