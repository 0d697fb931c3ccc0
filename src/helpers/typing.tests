// Ways to type a name that a reader can't tell apart.

pub type Unseen = zero_width_space | soft_hyphen | joiner | left_to_right | filler | null | space

table Unseen.text(self) -> Str {
  :zero_width_space => "\u{200b}"
  :soft_hyphen      => "\u{ad}"
  :joiner           => "\u{2060}"
  :left_to_right    => "\u{200e}"
  :filler           => "\u{3164}"
  :null             => "\u{0}"
  :space            => " "
}

pub type Gap = one | two | no_break | tab | new_line

table Gap.text(self) -> Str {
  :one      => " "
  :two      => "  "
  :no_break => "\u{a0}"
  :tab      => "\t"
  :new_line => "\n"
}

// One of the ways to type two words, all of which a reader sees as the same.
pub data Typing { before: Unseen?, after_first: Unseen?, gap: Gap, after: Unseen? }

pub fn Typing.text(self, first: Str, second: Str) -> Text {
  parts = [@before?.text(), @after_first?.text(), @after?.text()].map(part => Text(part else ""))
  "{parts[0]}{first}{parts[1]}{@gap.text()}{second}{parts[2]}"
}
