// Lemmas for the claims about a break's readings.
part of break_readings

// What the rules ask of one chronology by itself.
spec fn is_placed(
  chronology: Chronology,
  sifted: Sifted,
  between: Break,
  placement: Placement,
) -> Bool {
  has_gap = any year: Year { is_in_gap_between(chronology, sifted, between, year) }
  placement.kind == kind_given(chronology, between, has_gap)
    and (placement.kind == :apart) == (placement.gaps.size > 0)
    and every year: Year {
      has_year(placement.gaps, year)
        == (placement.kind == :apart and is_in_gap_between(chronology, sifted, between, year))
    }
}

// What `is_placed` says of years, said of whole gaps.
spec fn picks_from(
  chronology: Chronology,
  gaps: [Span],
  between: Break,
  placement: Placement,
) -> Bool {
  has_gap = any gap in gaps { parts(chronology, between, gap.first, gap.last) }
  placement.kind == kind_given(chronology, between, has_gap)
    and (placement.kind == :apart) == (placement.gaps.size > 0)
    and (every gap in placement.gaps {
      gaps.has(gap) and parts(chronology, between, gap.first, gap.last)
    })
    and every gap in gaps {
      if placement.kind == :apart and parts(chronology, between, gap.first, gap.last) {
        placement.gaps.has(gap)
      }
    }
}

spec fn kind_given(chronology: Chronology, between: Break, has_gap: Bool) -> Kind {
  if not dates_some_of_each_group(chronology, between) { return :group_undated }
  if not has_gap { return :together }
  if dates_all_of_each_group(chronology, between) { :apart } else { :apart_so_far }
}

spec fn are_ends_of(chronology: Chronology, group: [Int], first: Int, last: Int) -> Bool {
  (every id in group {
    if chronology.spans.get(id) is some(span) { first <= span.first and span.last <= last }
  })
    and (any id in group {
      chronology.spans.get(id) is some(span) and span.first == first
    })
    and any id in group { chronology.spans.get(id) is some(span) and span.last == last }
}

// If one year of a gap comes between two groups of the site's styles, all of its years do.
proof fn whole_gaps_part_styles(
  chronology: Chronology,
  sifted: Sifted,
  gaps: [Span],
  between: Break,
  placement: Placement,
) {
  require are_gaps_of(chronology, sifted, gaps)
  require every id in between.earlier_styles { has_style(sifted, id) }
  require every id in between.later_styles { has_style(sifted, id) }
  require picks_from(chronology, gaps, between, placement)
  claim is_placed(chronology, sifted, between, placement)

  prove every gap in gaps {
    every year: Year {
      if gap.first <= year <= gap.last {
        parts(chronology, between, year, year) == parts(chronology, between, gap.first, gap.last)
      }
    }
  } by {
    dating.styles_keep_clear(chronology, sifted.assemblage, gap)
  }
}
