// Finding the notes that are marked on a cell, while a chart is read.
part of draft

// `cells` has the first position of each marked cell, and `headings` an axis and a heading on it.
pub data MarkedNote { note: Frozen<Note>, cells: Set<Position>, headings: Set<(Size, Size)> }

internal fn Draft.notes_on(self, cell: Cell, position: Position) -> List<Frozen<Note>> {
  claim result == @notes_marked_on(cell, position)

  @marked_notes.filter_map(marked => if marked.covers(cell, position) { marked.note } else { none })
}

// Looking a heading up in a Set takes about as long as going through this many, as timed with one
// to four axes. It only picks the quicker of two searches, which give the same answer.
const headings_per_lookup = 8

internal fn MarkedNote.covers(self, cell: Cell, position: Position) -> Bool {
  claim result == @is_on(cell, position)

  if @cells.has(cell.first) { return true }

  // Most notes are on a few headings, but one that's on thousands needs a lookup for each axis.
  if @headings.size <= headings_per_lookup * position.size {
    return @headings.any(((axis, heading)) => position.get(axis) == heading)
  }

  for axis, heading in position {
    if @headings.has((axis, heading)) { return true }
  }

  false
}

internal spec fn Draft.notes_marked_on(self, cell: Cell, position: [Size]) -> [Frozen<Note>] {
  @marked_notes.filter(marked => marked.is_on(cell, position)).map(marked => marked.note)
}

internal spec fn MarkedNote.is_on(self, cell: Cell, position: [Size]) -> Bool {
  @cells.has(cell.first) or any mark in @headings { position.get(mark.0) == mark.1 }
}
