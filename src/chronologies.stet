// Researchers publish chronologies. A published one never changes, so that it can be cited, and a
// revision is a new chronology.
import error
import format
import json { Json }
import sql { Row }
import server/db { Page, Tx }
import server/http { Anyone, Created, MaybeStaff }
import server/owned
import server/row
import server/row_ids { Id }
import server/verbs { Verbs }
import ./access { Chronologies, Researcher }
import ./coordinates { Public }
import ./dating { Chronology }
import ./names { PublicName }
import ./options { for_paging }
import ./styles
import ./years { Span }

pub fn add_routes(edit router: http.Router<Text>) {
  router.read("GET /chronologies", list_chronologies)
  router.query("GET /chronologies/:id", show_chronology)
  router.change("POST /chronologies", publish)
  router.change("POST /chronologies/:id/withdraw", withdraw)
}

pub const route_options: options.ByRoute = [("/chronologies", for_paging)]

data Publication is Json, Row {
  id: Id<Chronologies>,
  name: Text,
  source: Text,
  published_by: Int,
  published_at: Moment,
  is_withdrawn: Bool,
}

data StyleSpan is Json, Row { style_id: Int, years: Span }

fn find(edit tx: Tx, id: Int) -> Publication {
  error.found(tx.find<Publication>(access.chronologies(), id))
}

fn spans_in(edit tx: Tx, id: Int) -> List<StyleSpan> {
  tx.all<StyleSpan>("""
    select * from {access.style_spans()} where chronology_id = {id}
    order by first_year, last_year, style_id
    """)
}

// Fails with 404 if there's no such chronology.
pub fn load(edit tx: Tx, id: Int) -> Chronology {
  _ = find(edit tx, id)
  Chronology { id, spans: Map.of(spans_in(edit tx, id), span => (span.style_id, span.years)) }
}

const max_compared = 20

// Returns the chosen chronologies in order of id. If none is chosen, that's all that haven't been
// withdrawn.
pub fn load_compared(edit tx: Tx, chosen: [Int]) -> List<Chronology> {
  ids = if chosen.is_empty() {
    tx.all<Int>("select id from {access.chronologies()} where not is_withdrawn")
  } else {
    Set.of(chosen).keys()
  }

  if ids.size > max_compared {
    fail error.bad_request(
      "Choose up to {max_compared} chronologies, as in ?chronology=1&chronology=2.",
      code: "too_many_chronologies",
    )
  }

  ids.sorted().map(id => load(edit tx, id))
}

fn list_chronologies(_: Anyone, paging: owned.Wanted<200>) -> Page<Publication> {
  db.page<Publication>(access.chronologies(), "id", paging.page())
}

data WithStyles is Json { publication: format.Flat<Publication>, styles: List<StyleSpan> }

fn show_chronology(_: Anyone, edit tx: Tx, id: Int) -> WithStyles {
  WithStyles { publication: format.Flat(find(edit tx, id)), styles: spans_in(edit tx, id) }
}

type Source = Text where it.char_count() <= 2000
type NewSpans = List<StyleSpan> where 1 <= it.size <= 200, "must have 1 to 200 styles"

data NewChronology is Json {
  name: PublicName,
  source: Public<Source> = Public { text: "" },
  styles: NewSpans,
}

data SpanRow is Row { chronology_id: Id<Chronologies>, span: StyleSpan }

fn publish(author: Researcher, edit tx: Tx, new: NewChronology) -> Created<Publication> {
  style_ids = new.styles.map(span => span.style_id)
  if Set.of(style_ids).size != style_ids.size {
    fail error.bad_request("A chronology gives each style one span.", code: "style_repeated")
  }

  styles.check_known(edit tx, style_ids)
  names.reserve(edit tx, :chronology, new.name)

  published = row.required(tx.execute_one<Publication>("""
    insert into {access.chronologies_for_researcher(author)} (name, source, style_count, published_by)
    values ({new.name.text}, {new.source.text}, {new.styles.size}, {author.id})
    returning *
    """))

  rows = new.styles.map(span => SpanRow { chronology_id: published.id, span })
  _ = tx.insert_all(access.style_spans_for_researcher(author), rows)
  Created(published)
}

fn withdraw(member: MaybeStaff<Text>, edit tx: Tx, id: Int) {
  published_by = find(edit tx, id).published_by
  tx.must_change(access.withdraw_chronology(member, id, published_by))
}
