// People tell filters and each other apart by how their names look, so names are compared by that.
import unicode

// Drops the characters that can't be seen, and leaves one space between words.
pub fn as_shown(typed: Str) -> Text {
  var visible = ""
  for c in typed.chars {
    is_invisible = unicode.is_default_ignorable(c) or c.is_unsafe_to_print()
    if c.is_space() or not is_invisible { visible.push_char(c) }
  }

  unicode.words(visible).join(" ")
}

// Two names that look the same have the same key. Capitals count.
pub fn key(name: Str) -> Text { unicode.nfkc(as_shown(name)) }

pub fn key_without_capitals(name: Str) -> Text { unicode.name_key(key(name)) }
