// The name of a store, a gift or someone who is paid.
pub module

import unicode

// Every receipt repeats its stores' names, so without a limit a small history could print a huge
// amount. A character here is a Unicode code point.
pub type Name = Text where 1 <= it.char_count() <= 200, "must have from 1 to 200 characters"

// On a statement, names in one role match if their keys are identical. A key may be empty.
fn match_key(name: Name) -> Text {
  if name.is_ascii() { return unicode.trim(name) }  // It has no marks or accents.
  unicode.nfc(unicode.trim(without_direction_marks(name)))
}

// A name's `match_key`, for claims. The app and tax have no name, and so no key.
pub spec fn key_of(name: Name?) -> Text? {
  opaque

  claim (result is none) == (name is none)

  match_key(try name)
}

// Composing a long name's accents takes far longer than looking it up, and one store's name may be
// on every receipt, so this remembers the keys.
internal type Keys { known: Map<Name, Text> = Map() }
  claim every name, key in @known { key == key_of(name) }

internal fn Keys.new() -> Keys { Keys {} }

internal fn Keys.of(edit self, name: Name) -> Text {
  claim result == key_of(name)

  if name.is_ascii() { return match_key(name) }
  @known.get_or_insert_by(name, () => match_key(name))
}

// Direction marks are invisible, and common in Hebrew and Arabic text.
internal fn without_direction_marks(text: Str) -> Text {
  text.replace("\u{200e}", "").replace("\u{200f}", "").replace("\u{61c}", "")
}
