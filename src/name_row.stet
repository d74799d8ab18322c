// A person's name as it's saved, and which names count as the same.
import unicode
import server/store

// A form shows the message that follows each `where`.
pub type UserName = Text
  where not it.is_blank() and it.char_count() <= 40, "Enter a name of up to 40 characters."

// Opponents are picked by name, so `State.rules` lets nobody take one that's like another's. The
// index isn't unique, since the server then wouldn't start if it had once saved two such names.
pub data NameIndexes { name: store.Index<Text> }

pub NameIndexes is store.Indexes<Text, UserName> {
  fn add_keys(edit self, _id: Text, name: UserName) { @name.add(name_key(name)) }
}

// Capitals, spacing, hidden characters and other forms of a letter don't make a name different,
// and the key is empty for a name that shows nothing. README.md lists some that get past this.
pub fn name_key(name: Str) -> Text {
  var shown = ""
  for c in name.chars {
    if not unicode.is_default_ignorable(c) {
      shown.push_char(if c == braille_blank { ' ' } else { c })
    }
  }

  unicode.words(unicode.name_key(unicode.nfkc(shown))).join(" ")
}

const braille_blank: Char = '\u{2800}'

// A name has to show something, and mustn't disturb the sentence that it's put in.
pub fn is_legible(name: Str) -> Bool {
  for c in name.chars {
    if c.is_unsafe_to_print() { return false }
  }

  not name_key(name).is_empty()
}
