// The text that people enter, and which names are taken.
import error
import sql { Row }
import unicode
import server/db { Tx }
import ./access
import ./coordinates { Public }

pub type Name = Text
  where 1 <= it.char_count() <= 200 and it == unicode.trim(it),
    "must be 1 to 200 characters, with no space at either end"

pub type VisibleName = Name
  where not it.has_controls(), "can't have a control character, such as a line break",
    not as_seen(it).is_empty(), "can't have only spaces and invisible characters"

// Anyone can read the name of a style, a site or a chronology. One that's already stored needn't
// fit this type, so read it as a Text.
pub type PublicName = Public<VisibleName>

// Notes often say how to get to a site, so only members are shown them.
pub type Notes = Text where it.char_count() <= 5000, "must be at most 5000 characters"

const braille_blank: Char = '\u{2800}'
const pasted_picture: Char = '\u{fffc}'

// The name's words, one space apart and without their invisible characters.
fn as_seen(name: Str) -> Text {
  var visible = ""
  for letter in name.chars {
    if letter.is_space() or letter == braille_blank {
      visible.push(' ')
    } else if not is_invisible(letter) {
      visible.push_char(letter)
    }
  }

  unicode.words(visible).join(" ")
}

// A name that an older build stored may have a control character.
fn is_invisible(letter: Char) -> Bool {
  unicode.is_default_ignorable(letter)
    or letter == pasted_picture
    or unicode.category(letter) == :control
}

// ## Unique names

// Names that a reader would take for the same have the same key. It's worked out here, since what
// Postgres makes of a letter depends on the database's locale.
fn key_of(name: Str) -> Text {
  var plain = ""
  for letter in unicode.name_key(as_seen(name)).chars { plain.push_char(plain_form(letter)) }

  // An i that was dotless may now join its accent.
  unicode.nfc(plain)
}

// Folding the case of this letter gives an apostrophe, so that has to come first.
expect key_of("\u{149}") == key_of("'n")

fn plain_form(letter: Char) -> Char {
  match letter {
    '\u{131}' => 'i'
    '\u{2018}' | '\u{2019}' | '\u{2bc}' => '\''
    '\u{2010}'..='\u{2015}' => '-'
    else => letter
  }
}

pub type Kind = style | site | chronology
pub Kind is Row

// Fails with 409 if another of that kind has the name.
pub fn reserve(edit tx: Tx, kind: Kind, name: PublicName) {
  added = tx.execute_and_count("""
    insert into {access.taken_names()} (kind, key, holders) values ({kind}, {key_of(name.text)}, 1)
    on conflict do nothing
    """)

  if added == 0 {
    fail error.conflict("A {kind} already has that name.", code: "name_taken")
  }
}

pub fn release(edit tx: Tx, kind: Kind, name: Str) {
  taken = access.taken_names().where("kind = {kind} and key = {key_of(name)}")
  tx.execute("update {taken} set holders = holders - 1")
  tx.execute("delete from {taken} where holders = 0")
}

pub fn rename(edit tx: Tx, kind: Kind, from: Str, to: PublicName) {
  if key_of(from) == key_of(to.text) { return }
  release(edit tx, kind, from)
  reserve(edit tx, kind, to)
}

data TakenName is Row { kind: Kind, key: Text, holders: Int }

// Lists the taken names afresh, to include any that an older build or an import stored. Only those
// can look alike, and so give a key several holders.
pub fn reserve_stored(edit tx: Tx) {
  tx.execute("delete from {access.taken_names()}")
  for kind in Kind.all {
    stored = match kind {
      :style => tx.all<Text>("select name from {access.styles()}")
      :site => tx.all<Text>("select name from {access.sites()}")
      :chronology => tx.all<Text>("select name from {access.chronologies()}")
    }

    var holders_by_key = Map<Text, Int>()
    for name in stored { holders_by_key.increment(key_of(name)) }
    taken = holders_by_key.map((key, holders) => TakenName { kind, key, holders })
    _ = tx.insert_all(access.taken_names(), taken)
  }
}
