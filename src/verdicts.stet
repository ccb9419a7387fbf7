// A comparison puts one question to several chronologies, and says whether the answer depends on
// which is chosen. Each dates the finds by its own spans alone, and only the answers are compared.
import json { Json }
import ./years { Span }

// It's unknown if the chronology doesn't date enough of the styles to say.
pub type Answer = yes | no | unknown

// One chronology's answer. If that's yes, `years` says when.
pub data Reading is Json { chronology_id: Int, answer: Answer, years: List<Span> = [] }

pub type Verdict = agreed | disputed | unopposed | rejected | unknown
pub Verdict is Json

table verdict_given(some_yes: Bool, some_no: Bool, some_unknown: Bool) -> Verdict {
  true  | true  | _     => :disputed
  true  | false | false => :agreed
  true  | false | true  => :unopposed
  false | true  | false => :rejected
  false | _     | _     => :unknown
}

pub fn verdict_of(readings: [Reading]) -> Verdict {
  claim (result == :agreed)
    == (readings.size > 0 and every reading in readings { reading.answer == :yes })
  claim (result == :rejected)
    == (readings.size > 0 and every reading in readings { reading.answer == :no })
  claim (result == :disputed) == any one in readings {
    any other in readings { one.answer == :yes and other.answer == :no }
  }

  claim (result == :unopposed)
    == ((any reading in readings { reading.answer == :yes })
      and (any reading in readings { reading.answer == :unknown })
      and every reading in readings { reading.answer != :no })

  verdict_given(
    readings.any(reading => reading.answer == :yes),
    readings.any(reading => reading.answer == :no),
    readings.any(reading => reading.answer == :unknown),
  )
}

expect verdict_of([]) == :unknown
