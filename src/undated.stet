// A chronology needn't date every style. This counts the finds that a comparison leaves undated,
// and says when a chronology dates too little to rule a site out.
import json { Json }
import ./dating { Chronology, StyleCount }

// The finds that no rival dates, and that so have no part in any answer.
pub fn ignored_finds(compared: [Chronology], assemblage: [StyleCount]) -> Int {
  claim result == assemblage.sum(count => {
    if any rival in compared { rival.spans.has(count.style_id) } { 0 } else { count.finds }
  })

  // It's never more than any one rival leaves undated.
  claim every rival in compared { result <= rival.undated_in(assemblage) }

  assemblage
    .filter(count => not is_dated_by_any(compared, count.style_id))
    .sum(count => count.finds)
}

fn is_dated_by_any(compared: [Chronology], style_id: Int) -> Bool {
  compared.any(rival => rival.spans.has(style_id))
}

// The finds that one chronology doesn't date, and that so have no part in its answers.
pub data Undated is Json { chronology_id: Int, finds: Int }

pub fn undated_by_chronology(compared: [Chronology], assemblage: [StyleCount]) -> List<Undated> {
  claim result.size == compared.size
  claim every i in 0..compared.size {
    result[i].chronology_id == compared[i].id
      and result[i].finds == compared[i].undated_in(assemblage)
  }

  compared.map(rival => Undated { chronology_id: rival.id, finds: rival.undated_finds(assemblage) })
}

// ## Ruling a site out

// The styles that any rival dates. A plain ware that none of them does isn't held against each, or
// no overlap could ever be ruled out.
pub fn datable(compared: [Chronology], assemblage: [StyleCount]) -> List<Int> {
  claim every id: Int {
    result.has(id)
      == ((any count in assemblage { count.style_id == id })
        and any rival in compared { rival.spans.has(id) })
  }

  assemblage.map(count => count.style_id).filter(id => is_dated_by_any(compared, id))
}

// It dates something at the site, and every style there that any rival does.
pub spec fn dates_every_datable_style(
  chronology: Chronology,
  compared: [Chronology],
  assemblage: [StyleCount],
) -> Bool {
  (any count in assemblage { chronology.spans.has(count.style_id) }) and every count in assemblage {
    chronology.spans.has(count.style_id)
      or every rival in compared { not rival.spans.has(count.style_id) }
  }
}

// Whether a chronology may say no of a site that has these `datable` styles. It works out what
// `dates_every_datable_style` specifies. With none, there's no evidence to go by.
pub fn can_rule_out(chronology: Chronology, datable_ids: [Int]) -> Bool {
  not datable_ids.is_empty() and datable_ids.all(id => chronology.spans.has(id))
}
