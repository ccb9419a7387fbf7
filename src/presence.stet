// Asks several chronologies whether a site was inhabited in a century, and says which of its styles
// they disagree about.
import ./dating { Chronology, StyleCount }
import ./occupation
import ./rivals { Answer, Reading, Verdict }
import ./years { Century, Span }

// How many of a century's years it takes to put a site in that century.
pub type MinYears = Int where 1 <= it <= 100

// There's a reading for each rival, in order.
pub data Presence { verdict: Verdict, readings: List<Reading>, styles_at_issue: List<Int> }

// What the rivals make of one site, whichever century is asked about.
pub type DatedSite { style_ids: List<Int>, datings: List<Dating> }

// `spans` has one for each of the site's `style_ids`.
data Dating { chronology_id: Int, spans: List<Span?>, periods: List<Span>, can_rule_out: Bool }

pub fn date(compared: [Chronology], assemblage: [StyleCount]) -> DatedSite {
  style_ids = rivals.datable(compared, assemblage)
  datings = compared.map(chronology => Dating {
    chronology_id: chronology.id,
    spans: style_ids.map(id => chronology.spans.get(id)),
    periods: chronology.periods_of(assemblage),
    can_rule_out: rivals.dates_all(chronology, style_ids),
  })

  DatedSite { style_ids, datings }
}

pub fn DatedSite.in_century(self, century: Century, min_years: MinYears) -> Presence {
  during = years.years_of(century)
  readings = @datings.map(dating => dating.reading(during, min_years))
  verdict = rivals.verdict(readings)
  var styles_at_issue = List<Int>()
  if verdict == :disputed {
    for at, id in @style_ids {
      if @is_at_issue(at, readings, during) { styles_at_issue.push(id) }
    }
  }

  Presence { verdict, readings, styles_at_issue }
}

fn Dating.reading(self, during: Span, min_years: MinYears) -> Reading {
  within = occupation.parts_within(@periods, during)
  if within.sum(span => span.length()) >= min_years {
    return Reading { chronology_id: @chronology_id, answer: :yes, years: within }
  }

  Reading { chronology_id: @chronology_id, answer: if @can_rule_out { :no } else { :unknown } }
}

// A rival that says yes gives the style at `at` one of those years, which one that says no doesn't.
fn DatedSite.is_at_issue(self, at: Int, readings: [Reading], during: Span) -> Bool {
  for i, dating in @datings {
    if readings[i].answer != :yes { continue }
    given = dating.spans[at]?.overlap(during) else continue
    for j, other in @datings {
      if readings[j].answer == :no and not includes(other.spans[at], given) { return true }
    }
  }

  false
}

fn includes(span: Span?, part: Span) -> Bool {
  span is some(whole) and whole.first <= part.first and part.last <= whole.last
}
