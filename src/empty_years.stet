// The years of a site's abandonments that nobody disputes.
import ./dating { Chronology, Sifted }
import ./occupation { has_year }
import ./years { Span, Year }

// The years that every rival has in one of the site's gaps, whichever styles it puts around them.
pub fn empty_under_all(compared: [Chronology], sifted: Sifted) -> List<Span> {
  claim every year: Year {
    has_year(result, year)
      == (compared.size > 0 and every rival in compared { rival.is_in_gap(sifted, year) })
  }

  claim occupation.are_apart(result)

  // The site isn't called empty in a year that anyone could date one of its finds to.
  claim every span in result {
    every rival in compared { not rival.reaches(sifted.assemblage, span.first, span.last) }
  }

  if compared.is_empty() { return [] }
  var empty = compared[0].gaps_of(sifted)
  for at in 1..compared.size {
    invariant every year: Year {
      has_year(empty, year) == every rival in compared[..at] { rival.is_in_gap(sifted, year) }
    }

    empty = occupation.shared_periods(empty, compared[at].gaps_of(sifted))
  }

  prove every span in empty {
    every rival in compared { not rival.reaches(sifted.assemblage, span.first, span.last) }
  } by {
    dating.styles_keep_clear(rival, sifted.assemblage, span)
  }

  empty
}
