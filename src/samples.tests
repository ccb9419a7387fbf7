// Chronologies and finds for the tests of the calculations.
import ./dating { Chronology, StyleCount }
import ./rivals { Answer, Reading }
import ./years { Span, Year }

// Each style is its id, its first year and its last.
pub fn chronology(id: Int, styles: [(Int, Year, Year)]) -> Chronology {
  Chronology {
    id,
    spans: Map.of(styles, ((style_id, first, last)) => (style_id, Span { first, last })),
  }
}

// Each count is a style, and its number of finds.
pub fn finds_of(counts: [(Int, Size)]) -> List<StyleCount> {
  counts.map(((style_id, finds)) => StyleCount { style_id, finds })
}

pub fn one_each_of(style_ids: [Int]) -> List<StyleCount> {
  style_ids.map(style_id => StyleCount { style_id, finds: 1 })
}

pub fn answers(readings: [Reading]) -> List<Answer> { readings.map(reading => reading.answer) }
