// Spec functions that used to be public under these names. They're only here so that a caller's
// claims still compile, and nothing in the package should use them.

part of outline

pub spec fn value_at(levels: [[u8]], i: Int) -> Int? {
  read_level(try levels.get(i), has_first_label_at(levels, i))
}

pub spec fn value_in_place(text: [u8], follows_dotted: Bool) -> Int? {
  read_level(text, is_first_label: follows_dotted)
}

pub spec fn value_of_level(text: [u8]) -> Int? { read_level(text, is_first_label: false) }

pub spec fn value_of_label(label: [u8]) -> Int? { read_label(label, is_first_label: false) }

pub spec fn Edit.gives(self, span: Span, position: Position) -> Bool {
  span.contains_after(self, position)
}
