import random
import ./samples { answers, chronology, one_each_of }

expect verdict([]) == :unknown

test "sites aren't contemporaries because one chronology's span meets another's" {
  early = chronology(1, [(1, 100, 200), (2, 300, 400)])
  late = chronology(2, [(1, 300, 400), (2, 500, 600)])
  readings = overlaps([early, late], one_each_of([1]), one_each_of([2]))
  expect answers(readings) == [:no, :no] and verdict(readings) == :rejected

  (just_first, just_second) = (chronology(1, [(1, 100, 200)]), chronology(2, [(2, 100, 200)]))
  expect answers(overlaps([just_first, just_second], one_each_of([1]), one_each_of([2])))
    == [:unknown, :unknown]
}

test "a chronology that leaves out a rival's style can't rule an overlap out" {
  full = chronology(1, [(1, 100, 200), (2, 300, 400), (3, 150, 350)])
  partial = chronology(2, [(1, 100, 200), (2, 300, 400)])
  readings = overlaps([full, partial], one_each_of([1, 3]), one_each_of([2]))
  expect answers(readings) == [:yes, :unknown] and verdict(readings) == :unopposed
}

test "a style that nobody dates is no evidence either way" {
  rivals = [chronology(1, [(1, 100, 200), (2, 300, 400)])]
  expect answers(overlaps(rivals, one_each_of([1, 9]), one_each_of([2, 9]))) == [:no]
  expect answers(overlaps(rivals, one_each_of([9]), one_each_of([2, 9]))) == [:unknown]
  expect answers(overlaps(rivals, one_each_of([1]), one_each_of([]))) == [:unknown]
}

// There are few of these, so that styles are shared and spans touch.
type FewStyles = Int where 1 <= it <= 5
type NearYear = Int where -8 <= it <= 8 and it != 0
type Drawn = List<(FewStyles, NearYear, NearYear)>

fn rivals_from(drawn: [Drawn]) -> List<Chronology> {
  List.filled_by(drawn.size, id => {
    chronology(id, drawn[id].map(((style_id, a, b)) => (Int(style_id), min(a, b), max(a, b))))
  })
}

fn assemblage_from(drawn: [FewStyles]) -> List<StyleCount> {
  one_each_of(Set.of(drawn.map(id => Int(id))).keys().sorted())
}

test "it doesn't matter which of two sites is asked about" (
  drawn: List<Drawn>,
  our_styles: List<FewStyles>,
  their_styles: List<FewStyles>,
) {
  (rivals, ours, theirs) =
    (rivals_from(drawn), assemblage_from(our_styles), assemblage_from(their_styles))
  expect overlaps(rivals, ours, theirs) == overlaps(rivals, theirs, ours)
}

// ## Abandonments

fn whole(assemblage: [StyleCount]) -> Sifted { Sifted { assemblage } }

fn verdicts(listed: [Abandonment]) -> List<Verdict> { listed.map(one => one.verdict) }

test "chronologies agree on an abandonment that they put in different centuries" {
  early = chronology(1, [(1, 100, 200), (2, 301, 400)])
  late = chronology(2, [(1, 500, 600), (2, 701, 800)])
  listed = abandonments([early, late], whole(one_each_of([1, 2, 9])))
  expect verdicts(listed) == [:agreed]
  expect listed[0].between == Break { earlier_styles: [1], later_styles: [2] }
  expect listed[0].readings[1].years == [Span { first: 601, last: 700 }]
}

test "an abandonment is disputed if a rival closes the gap, fills it or reverses the styles" {
  rival = each(
    chronology(2, [(1, -100, -1), (2, 1, 400)]),
    chronology(2, [(1, 100, 200), (2, 301, 400), (3, 201, 300)]),
    chronology(2, [(2, 100, 200), (1, 301, 400)]),
  )

  listed = abandonments([chronology(1, [(1, 100, 200), (2, 301, 400)]), rival], whole(one_each_of([
    1, 2, 3,
  ])))
  expect answers(listed[0].readings) == [:yes, :no] and listed[0].verdict == :disputed
}

test "a rival that leaves out one of the styles can deny an abandonment, but can't confirm it" {
  full = chronology(1, [(1, 100, 200), (2, 301, 400), (3, 350, 450)])
  one_side = chronology(2, [(2, 301, 400), (3, 350, 450)])
  closed = chronology(3, [(1, 100, 320), (2, 301, 400)])
  open = chronology(4, [(1, 100, 200), (2, 301, 400)])
  rivals = [full, one_side, closed, open]
  shown = candidates(rivals, whole(one_each_of([1, 2, 3])))
  expect answers(shown[0].readings) == [:yes, :unknown, :no, :unknown]

  // The last rival's own break covers that one, and is still denied.
  expect abandonments(rivals, whole(one_each_of([1, 2, 3]))) == [shown[1]]
  expect answers(shown[1].readings) == [:yes, :unknown, :no, :yes]
}

test "a rival that leaves out one of the earlier styles can't confirm an abandonment either" {
  full = chronology(1, [(1, 100, 200), (2, 150, 250), (3, 401, 500)])
  partial = chronology(2, [(1, 100, 200), (3, 401, 500)])
  shown = candidates([full, partial], whole(one_each_of([1, 2, 3])))
  expect shown[0].between == Break { earlier_styles: [1, 2], later_styles: [3] }
  expect answers(shown[0].readings) == [:yes, :unknown] and shown[0].verdict == :unopposed

  // The rival's own break covers that one.
  expect abandonments([full, partial], whole(one_each_of([1, 2, 3]))) == [shown[1]]
}

test "a rival fills a gap with several styles across the turn of the era, unless it skips a year" {
  (first, answer) = each((1, Answer.no), (2, Answer.unknown))
  filling = chronology(2, [(1, -200, -51), (2, -50, -1), (3, first, 100)])
  shown = candidates([chronology(1, [(1, -200, -101), (4, 101, 200)]), filling], whole(one_each_of([
    1, 2, 3, 4,
  ])))
  expect answers(shown[0].readings) == [:yes, answer]
}

test "a rival that has its own gap between the groups doesn't deny it by filling another's" {
  full = chronology(1, [(1, 100, 200), (2, 301, 400), (3, 350, 450)])
  later = chronology(2, [(1, 100, 300), (2, 401, 500)])
  expect answers(candidates([full, later], whole(one_each_of([1, 2, 3])))[0].readings)
    == [:yes, :unknown]
}

test "one entry covers two if it has both of their gaps, whichever rival comes first" {
  full = chronology(1, [(1, 100, 200), (2, 301, 400), (3, 501, 600)])
  partial = chronology(2, [(1, 100, 200), (3, 501, 600)])
  (rivals, full_at) = each(([full, partial], 0), ([partial, full], 1))
  listed = abandonments(rivals, whole(one_each_of([1, 2, 3])))
  expect verdicts(listed) == [:agreed]
  expect listed[0].readings[full_at].years
    == [Span { first: 201, last: 300 }, Span { first: 401, last: 500 }]
}

test "a gap that one rival closes stays disputed if another joins it to a gap that they all have" {
  full = chronology(1, [(1, 100, 200), (2, 301, 400), (3, 501, 600)])
  closed = chronology(2, [(1, 100, 300), (2, 301, 400), (3, 501, 600)])
  partial = chronology(3, [(1, 100, 200), (3, 501, 600)])
  expect verdicts(abandonments([full, closed], whole(one_each_of([1, 2, 3]))))
    == [:disputed, :agreed]
  expect verdicts(abandonments([full, closed, partial], whole(one_each_of([1, 2, 3]))))
    == [:disputed, :agreed]
}

test "the same years under another chronology don't cover a gap" {
  one = chronology(1, [(1, 100, 200), (2, 301, 400)])
  reversed = chronology(2, [(2, 100, 200), (1, 301, 400)])
  expect verdicts(abandonments([one, reversed], whole(one_each_of([1, 2]))))
    == [:disputed, :disputed]
}

// Their spans are short and in much the same order, so that they often share a gap.
fn similar_rivals(seed: u64) -> List<Chronology> {
  var rng = random.new(seed)
  List.filled_by(rng.between(1, 4), id => {
    chronology(id, rng.sample([1, 2, 3, 4, 5], rng.between(2, 5)).map(style_id => {
      first = 3 * style_id - 12 + rng.below(5)
      (style_id, years.year_at(first), years.year_at(first + rng.below(2)))
    }))
  })
}

test "the entries that no other covers are listed, unchanged and in order" (seed: u64) {
  (rivals, assemblage) = (similar_rivals(seed), one_each_of([1, 2, 3, 4, 5]))
  shown = candidates(rivals, whole(assemblage))
  expect abandonments(rivals, whole(assemblage))
    == shown.filter(one => not shown.any(other => other != one and other.covers(one)))
}

// The exception is a no that rests on filling the years, if the new rival adds one that isn't
// filled.
test "a site that has a disputed abandonment still has one when a rival is added" (seed: u64) {
  (rivals, assemblage) = (similar_rivals(seed), one_each_of([1, 2, 3, 4, 5]))
  (added, others) = (rivals[0], rivals[1..])
  for one in abandonments(others, whole(assemblage)) {
    reading = break_under(added, added.gaps_of(whole(assemblage)), one.between)
    for i, rival in others {
      if one.readings[i].answer != :no { continue }
      if can_place(rival, one.between) or fills_every_yes(rival.periods_of(assemblage), [reading]) {
        expect verdicts(abandonments(rivals, whole(assemblage))).has(:disputed)
      }
    }
  }
}

test "every gap under every rival is listed, and each listed break has a rival that shows it" (
  drawn: List<Drawn>,
  styles: List<FewStyles>,
) {
  (rivals, assemblage) = (rivals_from(drawn), assemblage_from(styles))
  (shown, listed) = (candidates(rivals, whole(assemblage)), abandonments(rivals, whole(assemblage)))
  expect listed.all(one => answers(one.readings).has(:yes))
  for i, rival in rivals {
    for gap in rival.gaps_of(whole(assemblage)) {
      expect shown.any(one => one.readings[i].years == [gap])
      expect listed.any(one => one.readings[i].years.has(gap))
    }
  }
}

test "a chronology never disputes a copy of itself" (drawn: Drawn, styles: List<FewStyles>) {
  listed = abandonments(rivals_from([drawn, drawn]), whole(assemblage_from(styles)))
  expect listed.all(one => one.verdict == :agreed)
}

// ## The years that nobody disputes

test "a rival's style splits another's gap, and the years after its last style aren't a gap" {
  wide = chronology(1, [(1, -20_000, -101), (2, 901, 20_000)])
  split = chronology(2, [(1, -300, -201), (3, -1, -1), (2, 501, 600)])
  expect empty_under_all(each([wide, split], [split, wide]), whole(one_each_of([1, 2, 3])))
    == [Span { first: -100, last: -2 }, Span { first: 1, last: 500 }]
}

// ## Ignored finds

test "finds that nobody dates are counted, and change no answer" (seed: u64, plain_finds: u16) {
  (rivals, ours, theirs) = (similar_rivals(seed), one_each_of([1, 3, 5]), one_each_of([2, 4]))
  plain: List<StyleCount> = [StyleCount { style_id: 9, finds: plain_finds }]
  expect ignored_finds(rivals, ours + plain) == ignored_finds(rivals, ours) + plain_finds
  expect overlaps(rivals, ours + plain, theirs + plain) == overlaps(rivals, ours, theirs)
  expect abandonments(rivals, whole(ours + plain)) == abandonments(rivals, whole(ours))
  expect empty_under_all(rivals, whole(ours + plain)) == empty_under_all(rivals, whole(ours))
}

// ## Stray finds

// Styles are numbered from 1, and each has that many finds.
fn counted(finds: [Size]) -> List<StyleCount> {
  List.filled_by(finds.size, i => StyleCount { style_id: i + 1, finds: finds[i] })
}

test "a stray is on neither side of an abandonment, and has none before or after it" {
  rivals = [chronology(1, [(1, 1, 100), (2, 201, 300), (3, 401, 500), (4, 601, 700)])]
  assemblage = counted([1, 2, 2, 1])
  listed = abandonments(rivals, Sifted { assemblage, min_finds: 2 })
  expect listed.map(one => one.between) == [Break { earlier_styles: [2], later_styles: [3] }]
  expect listed[0].readings[0].years == [Span { first: 301, last: 400 }]
  expect abandonments(rivals, Sifted { assemblage, min_finds: 3 }).is_empty()
}

test "a site isn't called abandoned in a stray's years, whether they split a gap, shorten it or fill it" {
  rivals = [(-1, 1), (-150, 50), (-100, 100)].map(((first, last)) => {
    chronology(last, [(1, -200, -101), (2, first, last), (3, 101, 200)])
  })

  assemblage = counted([2, 1, 2])
  listed = abandonments(rivals, Sifted { assemblage, min_finds: 2 })
  expect listed.map(one => one.between) == [Break { earlier_styles: [1], later_styles: [3] }]
  expect answers(listed[0].readings) == [:yes, :yes, :no]
  expect listed[0].readings[0].years
    == [Span { first: -100, last: -2 }, Span { first: 2, last: 100 }]
  expect listed[0].readings[1].years == [Span { first: 51, last: 100 }]
  expect empty_under_all(rivals[..2], Sifted { assemblage, min_finds: 2 })
    == [Span { first: 51, last: 100 }]
}

type FewFinds = Int where 1 <= it <= 3

test "strays that overlap no gap leave the abandonments that the site would have without them" (
  seed: u64,
  finds: [FewFinds; 5],
) {
  (rivals, assemblage) = (similar_rivals(seed), counted(finds.map(n => Size(n))))
  sifted = Sifted { assemblage, min_finds: 2 }
  (rest, strays) = (sifted.without_strays(), assemblage.filter(count => count.finds == 1))
  is_clear = rivals.all(rival => {
    occupation.shared_periods(rival.gaps_of(whole(rest)), rival.spans_of(strays)).is_empty()
  })

  // Under a rival that can't place a break, a stray can also help to fill the others' gaps there.
  may_fill = candidates(rivals, whole(rest)).any(one => {
    gaps = one.readings.flat_map(reading => reading.years)
    rivals.any(rival => {
      not can_place(rival, one.between)
        and not occupation.shared_periods(gaps, rival.spans_of(strays)).is_empty()
    })
  })

  if is_clear {
    expect may_fill or abandonments(rivals, sifted) == abandonments(rivals, whole(rest))
    expect empty_under_all(rivals, sifted) == empty_under_all(rivals, whole(rest))
  }
}
