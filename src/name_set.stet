// Tells whether a reader of the report could take a name for an earlier one.
import unicode

const signs = ascii_set("=?")  // A space next to one of these doesn't count.

pub type NameSet { readings: Set<Text> = Set() }

pub fn NameSet.new() -> NameSet { NameSet {} }

// Returns false if the set already has a name that reads the same.
pub fn NameSet.add(edit self, name: Str) -> Bool { @readings.add(reading(name)) }

// Returns how many names were added before the one that reads the same, if there is one.
pub fn NameSet.position(self, name: Str) -> Int? { @readings.position(reading(name)) }

// Unlike Str.is_blank, this knows all of the invisible characters.
pub fn looks_blank(name: Str) -> Bool {
  name.chars.all(c => c.is_space() or unicode.is_default_ignorable(c))
}

// Leaves out what a reader doesn't notice: invisible characters, the kind and number of spaces, any
// spaces next to = or ?, and how an accent was typed. Unlike unicode.name_key it keeps case, since
// FIXME and fixme are rival tags.
pub fn reading(name: Str) -> Text {
  var joined = ""
  for word in unicode.words(visible_form(name)) {
    if joined.bytes.last() is some(last) and not signs.has(last) and not signs.has(word[0]) {
      joined.push(' ')
    }

    joined.add(word)
  }

  joined
}

fn visible_form(name: Str) -> Text {
  if name.is_ascii() { return name }  // ASCII has no accents, and none of the invisible characters.
  var visible = ""
  for c in name.chars {
    if not unicode.is_default_ignorable(c) { visible.push_char(c) }
  }

  unicode.nfc(visible)
}
