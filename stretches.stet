// Following a span through a list of edits, which may split it into several stretches.

part of outline

// A span, as it was given, and the edit at which one of its ends would be too large.
pub data SpanTooLarge { span: Span, edit_number: Int }

pub SpanTooLarge is Shown {
  fn text(self) -> Text {
    "the span {@span} would go past sibling {Int.max_value()} at edit {@edit_number}"
  }
}

// Returns the span's separate stretches after the edits, in reading order. They have its surviving
// items, and those that went in front of one of a stretch's positions, other than its first.
pub fn Span.renumbered(self, edits: [Edit]) -> List<Span> fails SpanTooLarge {
  claim succeeds == (stretches_after(self, edits) is not none)
  claim if succeeds { stretches_after(self, edits) == result }
  claim if succeeds { are_apart(result) }
  claim if fails refusal {
    refusal.span == self
      and 1 <= refusal.edit_number <= edits.size
      and stretches_after(self, edits[..refusal.edit_number]) is none
      and stretches_after(self, edits[..refusal.edit_number - 1]) is some(earlier)
      and earlier.any(stretch => edits[refusal.edit_number - 1].may_refuse(stretch))
  }

  var stretches: List<Span> = [self]
  for index, change in edits {
    // The stretches are what the edits so far have made of the span.
    invariant stretches_after(self, edits[..index]) == stretches

    proof a_refusal_is_final(self, edits, index + 1)
    stretches = change.apply_to(stretches)
      else fail SpanTooLarge { span: self, edit_number: index + 1 }
  }

  stretches
}

// What comes of applying the edits one at a time. It's none if one of them is refused.
pub spec fn stretches_after(span: Span, edits: [Edit]) -> List<Span>? {
  last = edits.last() else return [span]
  last.apply_to(try stretches_after(span, edits[..edits.size - 1]))
}
