// Why renumbering can stop at the edit that deletes a reference, or makes it too large.

part of outline

proof fn an_end_is_final(item: [Int], edits: [Edit], done: Int) {
  require 0 <= done <= edits.size

  claim followed(item, edits[..done]) is :at(_)
    or followed(item, edits) == followed(item, edits[..done])

  if done < edits.size { an_end_is_final(item, edits[..edits.size - 1], done) }
}
