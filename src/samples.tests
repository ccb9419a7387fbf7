// Chronologies and finds for the tests of the calculations.
import random
import ./dating { Chronology, Sifted, StyleCount }
import ./verdicts { Answer, Reading }
import ./years { Span, Year }

// Each style is its id, its first year and its last.
pub fn chronology(id: Int, styles: [(Int, Year, Year)]) -> Chronology {
  Chronology {
    id,
    spans: Map.of(styles, ((style_id, first, last)) => (style_id, Span { first, last })),
  }
}

// Each count is a style, and its number of finds.
pub fn finds_of(counts: [(Int, Size)]) -> List<StyleCount> {
  counts.map(((style_id, finds)) => StyleCount { style_id, finds })
}

pub fn one_each_of(style_ids: [Int]) -> List<StyleCount> {
  style_ids.map(style_id => StyleCount { style_id, finds: 1 })
}

// With no finds set aside as strays.
pub fn whole(assemblage: [StyleCount]) -> Sifted { Sifted { assemblage } }

pub fn answers(readings: [Reading]) -> List<Answer> { readings.map(reading => reading.answer) }

// ## Generated comparisons

// There are few of these, so that styles are shared and spans touch.
type FewStyles = Int where 1 <= it <= 5
type NearYear = Int where -8 <= it <= 8 and it != 0

// A property takes one of these, and has to hold for each of its `comparisons`.
pub type Drawn {
  spans: List<List<(FewStyles, NearYear, NearYear)>>,
  our_styles: List<FewStyles>,
  their_styles: List<FewStyles>,
  seed: u64,
}

// Some chronologies, and the finds at two sites.
pub data Comparison { compared: List<Chronology>, ours: List<StyleCount>, theirs: List<StyleCount> }

// Arbitrary chronologies reach odd cases, such as having no spans, but seldom share a gap. Similar
// ones often do, so their entries cover and dispute each other.
pub fn Drawn.comparisons(self) -> List<Comparison> {
  similar = @similar_chronologies()
  [
    Comparison {
      compared: @arbitrary_chronologies(),
      ours: assemblage_from(@our_styles),
      theirs: assemblage_from(@their_styles),
    },
    Comparison { compared: similar, ours: one_each_of([1, 3, 5]), theirs: one_each_of([2, 4]) },
    Comparison { compared: similar, ours: one_each_of([1, 2, 3, 4, 5]), theirs: one_each_of([3]) },
  ]
}

fn Drawn.arbitrary_chronologies(self) -> List<Chronology> {
  List.filled_by(@spans.size, id => {
    chronology(id, @spans[id].map(((style_id, a, b)) => (Int(style_id), min(a, b), max(a, b))))
  })
}

// Their spans are short and in much the same order.
fn Drawn.similar_chronologies(self) -> List<Chronology> {
  var rng = random.new(@seed)
  List.filled_by(rng.between(1, 4), id => {
    chronology(id, rng.sample([1, 2, 3, 4, 5], rng.between(2, 5)).map(style_id => {
      first = 3 * style_id - 12 + rng.below(5)
      (style_id, years.year_at(first), years.year_at(first + rng.below(2)))
    }))
  })
}

fn assemblage_from(drawn: [FewStyles]) -> List<StyleCount> {
  one_each_of(Set.of(drawn.map(id => Int(id))).keys().sorted())
}
