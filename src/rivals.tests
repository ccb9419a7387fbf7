import ./samples { Comparison, Drawn, answers, chronology, finds_of, one_each_of }

expect verdict([]) == :unknown

test "sites aren't contemporaries because one chronology's span meets another's" {
  early = chronology(1, [(1, 100, 200), (2, 300, 400)])
  late = chronology(2, [(1, 300, 400), (2, 500, 600)])
  readings = overlaps([early, late], one_each_of([1]), one_each_of([2]))
  expect answers(readings) == [:no, :no] and verdict(readings) == :rejected

  (just_first, just_second) = (chronology(1, [(1, 100, 200)]), chronology(2, [(2, 100, 200)]))
  expect answers(overlaps([just_first, just_second], one_each_of([1]), one_each_of([2])))
    == [:unknown, :unknown]
}

test "a chronology that leaves out a rival's style can't rule an overlap out" {
  full = chronology(1, [(1, 100, 200), (2, 300, 400), (3, 150, 350)])
  partial = chronology(2, [(1, 100, 200), (2, 300, 400)])
  readings = overlaps([full, partial], one_each_of([1, 3]), one_each_of([2]))
  expect answers(readings) == [:yes, :unknown] and verdict(readings) == :unopposed
}

test "a style that nobody dates is no evidence either way" {
  compared = [chronology(1, [(1, 100, 200), (2, 300, 400)])]
  expect answers(overlaps(compared, one_each_of([1, 9]), one_each_of([2, 9]))) == [:no]
  expect answers(overlaps(compared, one_each_of([9]), one_each_of([2, 9]))) == [:unknown]
  expect answers(overlaps(compared, one_each_of([1]), one_each_of([]))) == [:unknown]
}

test "it doesn't matter which of two sites is asked about" (drawn: Drawn) {
  for Comparison { compared, ours, theirs } in drawn.comparisons() {
    expect overlaps(compared, ours, theirs) == overlaps(compared, theirs, ours)
  }
}

// ## Abandonments

fn whole(assemblage: [StyleCount]) -> Sifted { Sifted { assemblage } }

fn verdicts(listed: [Abandonment]) -> List<Verdict> { listed.map(one => one.verdict) }

test "chronologies agree on an abandonment that they put in different centuries" {
  early = chronology(1, [(1, 100, 200), (2, 301, 400)])
  late = chronology(2, [(1, 500, 600), (2, 701, 800)])
  listed = abandonments([early, late], whole(one_each_of([1, 2, 9])))
  expect verdicts(listed) == [:agreed]
  expect listed[0].between == Break { earlier_styles: [1], later_styles: [2] }
  expect listed[0].readings[1].years == [Span { first: 601, last: 700 }]
}

test "an abandonment is disputed if a rival closes the gap, fills it or reverses the styles" {
  rival = each(
    chronology(2, [(1, -100, -1), (2, 1, 400)]),
    chronology(2, [(1, 100, 200), (2, 301, 400), (3, 201, 300)]),
    chronology(2, [(2, 100, 200), (1, 301, 400)]),
  )

  listed = abandonments([chronology(1, [(1, 100, 200), (2, 301, 400)]), rival], whole(one_each_of([
    1, 2, 3,
  ])))
  expect answers(listed[0].readings) == [:yes, :no] and listed[0].verdict == :disputed
}

test "a rival that leaves out one of the styles can deny an abandonment, but can't confirm it" {
  full = chronology(1, [(1, 100, 200), (2, 301, 400), (3, 350, 450)])
  one_side = chronology(2, [(2, 301, 400), (3, 350, 450)])
  closed = chronology(3, [(1, 100, 320), (2, 301, 400)])
  open = chronology(4, [(1, 100, 200), (2, 301, 400)])
  compared = [full, one_side, closed, open]
  shown = candidates(compared, whole(one_each_of([1, 2, 3])))
  expect answers(shown[0].readings) == [:yes, :unknown, :no, :unknown]

  // The last rival's own break covers that one, and is still denied.
  expect abandonments(compared, whole(one_each_of([1, 2, 3]))) == [shown[1]]
  expect answers(shown[1].readings) == [:yes, :unknown, :no, :yes]
}

test "a rival that leaves out one of the earlier styles can't confirm an abandonment either" {
  full = chronology(1, [(1, 100, 200), (2, 150, 250), (3, 401, 500)])
  partial = chronology(2, [(1, 100, 200), (3, 401, 500)])
  shown = candidates([full, partial], whole(one_each_of([1, 2, 3])))
  expect shown[0].between == Break { earlier_styles: [1, 2], later_styles: [3] }
  expect answers(shown[0].readings) == [:yes, :unknown] and shown[0].verdict == :unopposed

  // The rival's own break covers that one.
  expect abandonments([full, partial], whole(one_each_of([1, 2, 3]))) == [shown[1]]
}

test "a rival fills a gap with several styles across the turn of the era, unless it skips a year" {
  (first, answer) = each((1, Answer.no), (2, Answer.unknown))
  filling = chronology(2, [(1, -200, -51), (2, -50, -1), (3, first, 100)])
  shown = candidates([chronology(1, [(1, -200, -101), (4, 101, 200)]), filling], whole(one_each_of([
    1, 2, 3, 4,
  ])))
  expect answers(shown[0].readings) == [:yes, answer]
}

test "a rival that has its own gap between the groups doesn't deny it by filling another's" {
  full = chronology(1, [(1, 100, 200), (2, 301, 400), (3, 350, 450)])
  later = chronology(2, [(1, 100, 300), (2, 401, 500)])
  expect answers(candidates([full, later], whole(one_each_of([1, 2, 3])))[0].readings)
    == [:yes, :unknown]
}

test "one entry covers two if it has both of their gaps, whichever rival comes first" {
  full = chronology(1, [(1, 100, 200), (2, 301, 400), (3, 501, 600)])
  partial = chronology(2, [(1, 100, 200), (3, 501, 600)])
  (compared, full_at) = each(([full, partial], 0), ([partial, full], 1))
  listed = abandonments(compared, whole(one_each_of([1, 2, 3])))
  expect verdicts(listed) == [:agreed]
  expect listed[0].readings[full_at].years
    == [Span { first: 201, last: 300 }, Span { first: 401, last: 500 }]
}

test "a gap that one rival closes stays disputed if another joins it to a gap that they all have" {
  full = chronology(1, [(1, 100, 200), (2, 301, 400), (3, 501, 600)])
  closed = chronology(2, [(1, 100, 300), (2, 301, 400), (3, 501, 600)])
  partial = chronology(3, [(1, 100, 200), (3, 501, 600)])
  expect verdicts(abandonments([full, closed], whole(one_each_of([1, 2, 3]))))
    == [:disputed, :agreed]
  expect verdicts(abandonments([full, closed, partial], whole(one_each_of([1, 2, 3]))))
    == [:disputed, :agreed]
}

test "the same years under another chronology don't cover a gap" {
  one = chronology(1, [(1, 100, 200), (2, 301, 400)])
  reversed = chronology(2, [(2, 100, 200), (1, 301, 400)])
  expect verdicts(abandonments([one, reversed], whole(one_each_of([1, 2]))))
    == [:disputed, :disputed]
}

test "the entries that no other covers are listed, unchanged and in order" (drawn: Drawn) {
  for Comparison { compared, ours, .. } in drawn.comparisons() {
    shown = candidates(compared, whole(ours))
    expect abandonments(compared, whole(ours))
      == shown.filter(one => not shown.any(other => other != one and other.covers(one)))
  }
}

// The exception is a no that rests on filling the years, if the new rival adds one that isn't
// filled.
test "a site that has a disputed abandonment still has one when a rival is added" (drawn: Drawn) {
  for Comparison { compared, ours, .. } in drawn.comparisons() {
    if compared.is_empty() { continue }
    (added, others) = (compared[0], compared[1..])
    for one in abandonments(others, whole(ours)) {
      reading = break_under(added, added.gaps_of(whole(ours)), one.between)
      for i, rival in others {
        if one.readings[i].answer != :no { continue }
        if can_place(rival, one.between) or fills_every_yes(rival.periods_of(ours), [reading]) {
          expect verdicts(abandonments(compared, whole(ours))).has(:disputed)
        }
      }
    }
  }
}

test "every gap under every rival is listed, and each listed break has a rival that shows it" (
  drawn: Drawn,
) {
  for Comparison { compared, ours, .. } in drawn.comparisons() {
    (shown, listed) = (candidates(compared, whole(ours)), abandonments(compared, whole(ours)))
    expect listed.all(one => answers(one.readings).has(:yes))
    for i, rival in compared {
      for gap in rival.gaps_of(whole(ours)) {
        expect shown.any(one => one.readings[i].years == [gap])
        expect listed.any(one => one.readings[i].years.has(gap))
      }
    }
  }
}

test "a chronology never disputes a copy of itself" (drawn: Drawn) {
  for Comparison { compared, ours, .. } in drawn.comparisons() {
    for original in compared {
      listed = abandonments([original, Chronology { ..original, id: original.id + 1 }], whole(ours))
      expect listed.all(one => one.verdict == :agreed)
    }
  }
}

// ## The years that nobody disputes

test "a rival's style splits another's gap, and the years after its last style aren't a gap" {
  wide = chronology(1, [(1, -20_000, -101), (2, 901, 20_000)])
  split = chronology(2, [(1, -300, -201), (3, -1, -1), (2, 501, 600)])
  expect empty_under_all(each([wide, split], [split, wide]), whole(one_each_of([1, 2, 3])))
    == [Span { first: -100, last: -2 }, Span { first: 1, last: 500 }]
}

// ## Ignored finds

test "finds that nobody dates are counted, and change no answer" (drawn: Drawn, plain_finds: u16) {
  plain = finds_of([(9, plain_finds)])
  for Comparison { compared, ours, theirs } in drawn.comparisons() {
    expect ignored_finds(compared, ours + plain) == ignored_finds(compared, ours) + plain_finds
    expect overlaps(compared, ours + plain, theirs + plain) == overlaps(compared, ours, theirs)
    expect abandonments(compared, whole(ours + plain)) == abandonments(compared, whole(ours))
    expect empty_under_all(compared, whole(ours + plain)) == empty_under_all(compared, whole(ours))
  }
}

// ## Stray finds

// Styles are numbered from 1, and each has that many finds.
fn counted(finds: [Size]) -> List<StyleCount> {
  List.filled_by(finds.size, i => StyleCount { style_id: i + 1, finds: finds[i] })
}

test "a stray is on neither side of an abandonment, and has none before or after it" {
  compared = [chronology(1, [(1, 1, 100), (2, 201, 300), (3, 401, 500), (4, 601, 700)])]
  assemblage = counted([1, 2, 2, 1])
  listed = abandonments(compared, Sifted { assemblage, min_finds: 2 })
  expect listed.map(one => one.between) == [Break { earlier_styles: [2], later_styles: [3] }]
  expect listed[0].readings[0].years == [Span { first: 301, last: 400 }]
  expect abandonments(compared, Sifted { assemblage, min_finds: 3 }).is_empty()
}

test "a site isn't called abandoned in a stray's years, whether they split a gap, shorten it or fill it" {
  compared = [(-1, 1), (-150, 50), (-100, 100)].map(((first, last)) => {
    chronology(last, [(1, -200, -101), (2, first, last), (3, 101, 200)])
  })

  assemblage = counted([2, 1, 2])
  listed = abandonments(compared, Sifted { assemblage, min_finds: 2 })
  expect listed.map(one => one.between) == [Break { earlier_styles: [1], later_styles: [3] }]
  expect answers(listed[0].readings) == [:yes, :yes, :no]
  expect listed[0].readings[0].years
    == [Span { first: -100, last: -2 }, Span { first: 2, last: 100 }]
  expect listed[0].readings[1].years == [Span { first: 51, last: 100 }]
  expect empty_under_all(compared[..2], Sifted { assemblage, min_finds: 2 })
    == [Span { first: 51, last: 100 }]
}

type FewFinds = Int where 1 <= it <= 3

test "strays that overlap no gap leave the abandonments that the site would have without them" (
  drawn: Drawn,
  finds: [FewFinds; 5],
) {
  assemblage = counted(finds.map(n => Size(n)))
  sifted = Sifted { assemblage, min_finds: 2 }
  (rest, strays) = (sifted.without_strays(), assemblage.filter(count => count.finds == 1))
  for Comparison { compared, .. } in drawn.comparisons() {
    is_clear = compared.all(rival => {
      occupation.shared_periods(rival.gaps_of(whole(rest)), rival.spans_of(strays)).is_empty()
    })

    // Under a rival that can't place a break, a stray can also help to fill the others' gaps there.
    may_fill = candidates(compared, whole(rest)).any(one => {
      gaps = one.readings.flat_map(reading => reading.years)
      compared.any(rival => {
        not can_place(rival, one.between)
          and not occupation.shared_periods(gaps, rival.spans_of(strays)).is_empty()
      })
    })

    if is_clear {
      expect may_fill or abandonments(compared, sifted) == abandonments(compared, whole(rest))
      expect empty_under_all(compared, sifted) == empty_under_all(compared, whole(rest))
    }
  }
}
