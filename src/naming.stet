// Keeps one account from passing for another.
import error
import text_search
import unicode
import ../share/direction { sets_direction }
import ./state { State, UserName }

// Two names are the same if they have the same key. `fold` knows which marks are accents in each
// alphabet, and which are part of the spelling.
pub fn key_of(name: Str) -> Text {
  // These go first, or one could keep the parts of a letter from being joined.
  visible = unicode.split_where(name, is_invisible).join("")
  var key = ""
  for word in unicode.words(text_search.fold(unicode.nfc(unicode.fold_full(visible)))) {
    for character in word.chars {
      if not is_loose_accent(character) { key.push_char(character) }
    }
  }

  key
}

// Fonts differ in what they draw, so this goes by a plain list. The last two are a stand-in for an
// object, and the blank in Braille.
fn is_invisible(character: Char) -> Bool {
  unicode.is_default_ignorable(character)
    or unicode.category(character) is :control | :format
    or character is '\u{fffc}' | '\u{2800}'
}

// It's an accent that belongs to no one alphabet.
fn is_loose_accent(character: Char) -> Bool { unicode.script(character) is :inherited }

// An account keeps whatever name an earlier release let it have, and can respell one that it
// shares.
pub fn give(edit db: State, id: Str, name: UserName) {
  if db.names.get(id) == name { return }
  for character in name.chars {
    if sets_direction(character) {
      fail error.bad_request(
        "That name has an invisible character that sets the direction of text. Try typing it afresh."
      )
    }
  }

  if key_of(name).is_empty() { fail error.bad_request("Enter a name that can be seen.") }
  is_own = db.names.get(id) is some(current) and key_of(current) == key_of(name)
  if not is_own and db.count_named(name) > 0 {
    fail error.bad_request("Someone already has that name. Try adding a surname or an initial.")
  }

  db.names.put(id, name)
}

pub fn free_admin_name(db: State) -> UserName {
  var name: UserName = "Admin", number = 1
  while db.count_named(name) > 0 {
    number += 1
    name = "Admin {number}"
  }

  name
}
