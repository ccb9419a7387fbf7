import ./break_readings { fills_every_gap, place }
import ./empty_years { empty_under_all }
import ./samples { Comparison, Drawn, answers, chronology, one_each_of, whole }

fn verdicts(listed: [Abandonment]) -> List<Verdict> { listed.map(one => one.verdict) }

test "chronologies agree on an abandonment that they put in different centuries" {
  early = chronology(1, [(1, 100, 200), (2, 301, 400)])
  late = chronology(2, [(1, 500, 600), (2, 701, 800)])
  listed = abandonments_at([early, late], whole(one_each_of([1, 2, 9])))
  expect verdicts(listed) == [:agreed]
  expect listed[0].between == Break { earlier_styles: [1], later_styles: [2] }
  expect listed[0].readings[1].years == [Span { first: 601, last: 700 }]
}

test "an abandonment is disputed if a rival closes the gap, fills it or reverses the styles" {
  rival = each(
    chronology(2, [(1, -100, -1), (2, 1, 400)]),
    chronology(2, [(1, 100, 200), (2, 301, 400), (3, 201, 300)]),
    chronology(2, [(2, 100, 200), (1, 301, 400)]),
  )

  listed = abandonments_at(
    [chronology(1, [(1, 100, 200), (2, 301, 400)]), rival],
    whole(one_each_of([1, 2, 3])),
  )
  expect answers(listed[0].readings) == [:yes, :no] and listed[0].verdict == :disputed
}

test "a rival that leaves out one of the styles can deny an abandonment, but can't confirm it" {
  full = chronology(1, [(1, 100, 200), (2, 301, 400), (3, 350, 450)])
  one_side = chronology(2, [(2, 301, 400), (3, 350, 450)])
  closed = chronology(3, [(1, 100, 320), (2, 301, 400)])
  open = chronology(4, [(1, 100, 200), (2, 301, 400)])
  compared = [full, one_side, closed, open]
  shown = candidates(compared, whole(one_each_of([1, 2, 3])))
  expect answers(shown[0].readings) == [:yes, :unknown, :no, :unknown]

  // The last rival's own break covers that one, and is still denied.
  expect abandonments_at(compared, whole(one_each_of([1, 2, 3]))) == [shown[1]]
  expect answers(shown[1].readings) == [:yes, :unknown, :no, :yes]
}

test "a rival that leaves out one of the earlier styles can't confirm an abandonment either" {
  full = chronology(1, [(1, 100, 200), (2, 150, 250), (3, 401, 500)])
  partial = chronology(2, [(1, 100, 200), (3, 401, 500)])
  shown = candidates([full, partial], whole(one_each_of([1, 2, 3])))
  expect shown[0].between == Break { earlier_styles: [1, 2], later_styles: [3] }
  expect answers(shown[0].readings) == [:yes, :unknown] and shown[0].verdict == :unopposed

  // The rival's own break covers that one.
  expect abandonments_at([full, partial], whole(one_each_of([1, 2, 3]))) == [shown[1]]
}

test "a rival fills a gap with several styles across the turn of the era, unless it skips a year" {
  (first, answer) = each((1, verdicts.Answer.no), (2, verdicts.Answer.unknown))
  filling = chronology(2, [(1, -200, -51), (2, -50, -1), (3, first, 100)])
  shown = candidates([chronology(1, [(1, -200, -101), (4, 101, 200)]), filling], whole(one_each_of([
    1, 2, 3, 4,
  ])))
  expect answers(shown[0].readings) == [:yes, answer]
}

test "a rival that has its own gap between the groups doesn't deny it by filling another's" {
  full = chronology(1, [(1, 100, 200), (2, 301, 400), (3, 350, 450)])
  later = chronology(2, [(1, 100, 300), (2, 401, 500)])
  expect answers(candidates([full, later], whole(one_each_of([1, 2, 3])))[0].readings)
    == [:yes, :unknown]
}

// ## Entries that cover others

test "one entry covers two if it has both of their gaps, whichever rival comes first" {
  full = chronology(1, [(1, 100, 200), (2, 301, 400), (3, 501, 600)])
  partial = chronology(2, [(1, 100, 200), (3, 501, 600)])
  (compared, full_at) = each(([full, partial], 0), ([partial, full], 1))
  listed = abandonments_at(compared, whole(one_each_of([1, 2, 3])))
  expect verdicts(listed) == [:agreed]
  expect listed[0].readings[full_at].years
    == [Span { first: 201, last: 300 }, Span { first: 401, last: 500 }]
}

test "a gap that one rival closes stays disputed if another joins it to a gap that they all have" {
  full = chronology(1, [(1, 100, 200), (2, 301, 400), (3, 501, 600)])
  closed = chronology(2, [(1, 100, 300), (2, 301, 400), (3, 501, 600)])
  partial = chronology(3, [(1, 100, 200), (3, 501, 600)])
  expect verdicts(abandonments_at([full, closed], whole(one_each_of([1, 2, 3]))))
    == [:disputed, :agreed]
  expect verdicts(abandonments_at([full, closed, partial], whole(one_each_of([1, 2, 3]))))
    == [:disputed, :agreed]
}

test "the same years under another chronology don't cover a gap" {
  one = chronology(1, [(1, 100, 200), (2, 301, 400)])
  reversed = chronology(2, [(2, 100, 200), (1, 301, 400)])
  expect verdicts(abandonments_at([one, reversed], whole(one_each_of([1, 2]))))
    == [:disputed, :disputed]
}

test "the entries that no other covers are listed, unchanged and in order" (drawn: Drawn) {
  for Comparison { compared, ours, .. } in drawn.comparisons() {
    shown = candidates(compared, whole(ours))
    expect abandonments_at(compared, whole(ours))
      == shown.filter(one => not shown.any(other => other != one and covering.covers(other, one)))
  }
}

// ## Any comparison

fn dates_some_of_both(rival: Chronology, between: Break) -> Bool {
  [between.earlier_styles, between.later_styles].all(group => group.any(id => rival.spans.has(id)))
}

// The exception is a no that rests on filling the years, if the new rival adds one that isn't
// filled.
test "a site that has a disputed abandonment still has one when a rival is added" (drawn: Drawn) {
  for Comparison { compared, ours, .. } in drawn.comparisons() {
    if compared.is_empty() { continue }
    (added, others) = (compared[0], compared[1..])
    for one in abandonments_at(others, whole(ours)) {
      placed = place(added, added.gaps_of(whole(ours)), one.between)
      for i, rival in others {
        if one.readings[i].answer != :no { continue }
        if dates_some_of_both(rival, one.between)
            or fills_every_gap(rival.periods_of(ours), [placed]) {
          expect verdicts(abandonments_at(compared, whole(ours))).has(:disputed)
        }
      }
    }
  }
}

test "every gap under every rival is listed, and each listed break has a rival that shows it" (
  drawn: Drawn,
) {
  for Comparison { compared, ours, .. } in drawn.comparisons() {
    (shown, listed) = (candidates(compared, whole(ours)), abandonments_at(compared, whole(ours)))
    expect listed.all(one => answers(one.readings).has(:yes))
    for i, rival in compared {
      for gap in rival.gaps_of(whole(ours)) {
        expect shown.any(one => one.readings[i].years == [gap])
        expect listed.any(one => one.readings[i].years.has(gap))
      }
    }
  }
}

test "a chronology never disputes a copy of itself" (drawn: Drawn) {
  for Comparison { compared, ours, .. } in drawn.comparisons() {
    for original in compared {
      listed =
        abandonments_at([original, Chronology { ..original, id: original.id + 1 }], whole(ours))
      expect listed.all(one => one.verdict == :agreed)
    }
  }
}

// ## Stray finds

// Styles are numbered from 1, and each has that many finds.
fn counted(finds: [Size]) -> List<StyleCount> {
  List.filled_by(finds.size, i => StyleCount { style_id: i + 1, finds: finds[i] })
}

test "a stray is on neither side of an abandonment, and has none before or after it" {
  compared = [chronology(1, [(1, 1, 100), (2, 201, 300), (3, 401, 500), (4, 601, 700)])]
  assemblage = counted([1, 2, 2, 1])
  listed = abandonments_at(compared, Sifted { assemblage, min_finds: 2 })
  expect listed.map(one => one.between) == [Break { earlier_styles: [2], later_styles: [3] }]
  expect listed[0].readings[0].years == [Span { first: 301, last: 400 }]
  expect abandonments_at(compared, Sifted { assemblage, min_finds: 3 }).is_empty()
}

test "a site isn't called abandoned in a stray's years, whether they split a gap, shorten it or fill it" {
  compared = [(-1, 1), (-150, 50), (-100, 100)].map(((first, last)) => {
    chronology(last, [(1, -200, -101), (2, first, last), (3, 101, 200)])
  })

  assemblage = counted([2, 1, 2])
  listed = abandonments_at(compared, Sifted { assemblage, min_finds: 2 })
  expect listed.map(one => one.between) == [Break { earlier_styles: [1], later_styles: [3] }]
  expect answers(listed[0].readings) == [:yes, :yes, :no]
  expect listed[0].readings[0].years
    == [Span { first: -100, last: -2 }, Span { first: 2, last: 100 }]
  expect listed[0].readings[1].years == [Span { first: 51, last: 100 }]
  expect empty_under_all(compared[..2], Sifted { assemblage, min_finds: 2 })
    == [Span { first: 51, last: 100 }]
}

type FewFinds = Int where 1 <= it <= 3

test "strays that overlap no gap leave the abandonments that the site would have without them" (
  drawn: Drawn,
  finds: [FewFinds; 5],
) {
  assemblage = counted(finds.map(n => Size(n)))
  sifted = Sifted { assemblage, min_finds: 2 }
  (rest, strays) = (sifted.without_strays(), assemblage.filter(count => count.finds == 1))
  for Comparison { compared, .. } in drawn.comparisons() {
    is_clear = compared.all(rival => {
      occupation.shared_periods(rival.gaps_of(whole(rest)), rival.spans_of(strays)).is_empty()
    })

    // Under a rival that leaves a group undated, a stray can also help to fill the others' gaps.
    may_fill = candidates(compared, whole(rest)).any(one => {
      gaps = one.readings.flat_map(reading => reading.years)
      compared.any(rival => {
        not dates_some_of_both(rival, one.between)
          and not occupation.shared_periods(gaps, rival.spans_of(strays)).is_empty()
      })
    })

    if is_clear {
      expect may_fill or abandonments_at(compared, sifted) == abandonments_at(compared, whole(rest))
      expect empty_under_all(compared, sifted) == empty_under_all(compared, whole(rest))
    }
  }
}
