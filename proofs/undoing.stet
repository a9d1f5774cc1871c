// Why renumbering and tracing back undo each other, for the laws in laws/edits.stet.

part of proved

proof fn edits_can_be_undone(item: [Int], edits: [Edit]) {
  require outline.fits(item)

  claim if followed(item, edits) is :at(numbers) {
    outline.fits(numbers) and traced(numbers, edits) == :at(item)
  }

  if edits.size > 0 { edits_can_be_undone(item, edits[..edits.size - 1]) }
}

proof fn edits_can_be_redone(item: [Int], edits: [Edit]) {
  require outline.fits(item)

  claim if traced(item, edits) is :at(numbers) { followed(numbers, edits) == :at(item) }
}
