// Who is calling, and which rows they may reach. A statement takes each table from one of these
// functions, so a handler can't forget a check.
import error
import json { Json }
import keys
import sql { Row }
import server/auth
import server/http { MaybeStaff, SignedIn, Staff }
import server/row_ids
import server/tables
import server/verbs
import ./grid { Cell, Location }

// ## Callers

// The library knows a role by its number, and treats the last as staff.
pub type Role = field_worker | researcher | admin
pub Role is Json
pub Role is Row

// The migration that creates the accounts adds this one.
const admin_id: Str = "1"

data TokenOwner is Row { id: Int, role: Role }

// The admin's token is a setting. Every other is stored, as its hash.
pub fn sign_in(request: http.SignInRequest, admin_token: keys.Key) -> auth.SignIn<Text> {
  proof = auth.verify_key("ADMIN_TOKEN", request.bearer(), admin_token) catch e {
    return auth.key_unavailable(e)
  }

  if proof is not none {
    return auth.by_proof_lookup(proof, _ => :found(copy admin_id, Int(Role.admin)))
  }

  auth.by_hash(request.bearer(), hash => {
    owner = Accounts.whole().find_by_token<TokenOwner>("token_hash", hash) else return :unknown
    :found("{owner.id}", Int(owner.role))
  })
}

fn account_id(member: SignedIn<Text>) -> Int {
  member.id.to_int() else panic("sign_in gives an account's number")
}

pub check FieldWorker { pub readonly id: Int }

pub FieldWorker is verbs.Caller<Text> {
  checks = ["field_worker"]

  fn admit(take by: SignedIn<Text>, _given: (), edit _tx: verbs.NoDatabase) -> FieldWorker {
    if by.role != Int(Role.field_worker) { fail error.forbidden() }
    FieldWorker { id: account_id(by) }
  }
}

pub check Researcher { pub readonly id: Int }

pub Researcher is verbs.Caller<Text> {
  checks = ["researcher"]

  fn admit(take by: SignedIn<Text>, _given: (), edit _tx: verbs.NoDatabase) -> Researcher {
    if by.role != Int(Role.researcher) { fail error.forbidden() }
    Researcher { id: account_id(by) }
  }
}

// ## Accounts

pub type Accounts {}
Accounts is tables.Shared { name = "account" }

pub fn accounts_for_admin(_: Staff<Text>) -> sql.Writable<Accounts, sql.Everyone> {
  Accounts.rows()
}

// Fails with 409 for the first admin, whose token no request can end.
pub fn check_token_is_stored(id: Int) {
  if "{id}" == admin_id {
    fail error.conflict(
      "This account's token is ADMIN_TOKEN. Change that setting, and restart the server.",
      code: "token_is_a_setting",
    )
  }
}

// ## Names

pub type TakenNames {}
TakenNames is tables.Shared { name = "taken_name" }

// They tell no more than the names themselves, which are public.
pub fn taken_names() -> sql.Writable<TakenNames, sql.Everyone> { TakenNames.rows() }

// ## Styles

pub type Styles {}
Styles is tables.Shared { name = "style" }

pub Styles is row_ids.Table {
  Key = Int
  fn column() -> row_ids.Column { Styles.whole().ids_in("id") }
}

pub fn styles() -> sql.Rows<Styles> { Styles.rows().read_only() }

// Field workers and researchers both come across styles that have no name here yet.
pub fn styles_for_member(_: SignedIn<Text>) -> sql.Writable<Styles, sql.Everyone> { Styles.rows() }

// ## Sites

// These are the only columns that a public route can select, filter or sort by.
pub data PublicSite is Row { id: Int, name: Text, cell: Cell }

pub type Sites {}

Sites is tables.Unowned {
  name = "site"
  Public = PublicSite
}

pub Sites is row_ids.Table {
  Key = Int
  fn column() -> row_ids.Column { Sites.whole().ids_in("id") }
}

// The public columns would be the same wherever in its area a site was, and whatever its notes
// said. So this is no longer proved if another column is made public.
pub proof fn public_columns_hide_where_a_site_is(
  site: Sites.Public,
  moved: Sites.Public,
  actual: Location,
  elsewhere: Location,
) {
  require site.id == moved.id and site.name == moved.name
  require site.cell == actual.cell() and moved.cell == elsewhere.cell()
  claim if site.cell.area().has(elsewhere) { site == moved }
}

pub fn sites() -> sql.Rows<PublicSite> { Sites.readable() }

// With their exact locations and their notes.
pub fn sites_for_member(_: SignedIn<Text>) -> sql.Rows<Sites> { Sites.whole().shared().read_only() }

pub fn sites_for_field_worker(_: FieldWorker) -> sql.Writable<Sites, sql.Everyone> {
  Sites.whole().shared()
}

// ## Finds

pub data PublicFind is Json, Row { id: Int, site_id: Int, style_id: Int }

pub type Finds {}

Finds is tables.Unowned {
  name = "find"
  Public = PublicFind
}

pub Finds is row_ids.Table {
  Key = Int
  fn column() -> row_ids.Column { Finds.whole().ids_in("id") }
}

// A find's notes may say where its site is.
pub proof fn public_columns_hide_a_finds_notes(find: Finds.Public, edited: Finds.Public) {
  require find.id == edited.id
    and find.site_id == edited.site_id
    and find.style_id == edited.style_id
  claim find == edited
}

pub fn finds() -> sql.Rows<PublicFind> { Finds.readable() }

// With their notes.
pub fn finds_for_member(_: SignedIn<Text>) -> sql.Rows<Finds> { Finds.whole().shared().read_only() }

pub fn finds_for_field_worker(_: FieldWorker) -> sql.Writable<Finds, sql.Everyone> {
  Finds.whole().shared()
}

// ## Chronologies

pub type Chronologies {}
Chronologies is tables.Shared { name = "chronology" }

pub Chronologies is row_ids.Table {
  Key = Int
  fn column() -> row_ids.Column { Chronologies.whole().ids_in("id") }
}

pub type StyleSpans {}
StyleSpans is tables.Shared { name = "style_span" }

pub fn chronologies() -> sql.Rows<Chronologies> { Chronologies.rows().read_only() }
pub fn style_spans() -> sql.Rows<StyleSpans> { StyleSpans.rows().read_only() }

pub fn chronologies_for_researcher(_: Researcher) -> sql.Writable<Chronologies, sql.Everyone> {
  Chronologies.rows()
}

pub fn style_spans_for_researcher(_: Researcher) -> sql.Writable<StyleSpans, sql.Everyone> {
  StyleSpans.rows()
}

// Its author or an admin may withdraw a chronology, and a rival may not.
pub fn withdraw_chronology(member: MaybeStaff<Text>, id: Int, published_by: Int) -> sql.Statement {
  if member.staff is none and account_id(member.caller) != published_by { fail error.forbidden() }
  "update {Chronologies.rows()} set is_withdrawn = true where id = {id}"
}
