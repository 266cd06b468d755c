// Finding the notes that are marked on a cell, while a chart is read.
part of draft

// `cells` has the first position of each marked cell, and `headings` an axis and a heading on it.
pub data MarkedNote { note: Frozen<Note>, cells: Set<Position>, headings: Set<(Size, Size)> }

// Where a note comes in a draft's `marked_notes`, so a lower one was entered earlier.
pub type NoteIndex = Size

// This goes through every marked note, so a reading calls it just once for each cell.
internal fn Draft.find_notes(self, cell: Cell, position: Position) -> List<NoteIndex> {
  claim @are_found_on(result, cell, position)

  var indexes = List<NoteIndex>()
  for index, marked in @marked_notes {
    if marked.covers(cell, position) { indexes.push(index) }
  }

  indexes
}

internal fn Draft.notes_at(self, indexes: [NoteIndex]) -> List<Frozen<Note>> {
  proved require every index in indexes { index < @marked_notes.size }

  indexes.map(index => @marked_notes[index].note)
}

// Looking a heading up in a Set takes about as long as going through this many, as timed with one
// to four axes. It only picks the quicker of two searches, which give the same answer.
const headings_per_lookup = 8

internal fn MarkedNote.covers(self, cell: Cell, position: Position) -> Bool {
  claim result == @is_on(cell, position)

  if @cells.has(cell.first) { return true }

  // Most notes are on a few headings, but one that's on thousands needs a lookup for each axis.
  if @headings.size <= headings_per_lookup * position.size {
    return @headings.any(((axis, heading)) => position.get(axis) == heading)
  }

  for axis, heading in position {
    if @headings.has((axis, heading)) { return true }
  }

  false
}

internal spec fn Draft.notes_marked_on(self, cell: Cell, position: [Size]) -> [Frozen<Note>] {
  @marked_notes.filter(marked => marked.is_on(cell, position)).map(marked => marked.note)
}

// The indexes are those of just the notes that are marked on the cell, earliest first.
internal spec fn Draft.are_found_on(
  self,
  indexes: [NoteIndex],
  cell: Cell,
  position: [Size],
) -> Bool {
  (every index in indexes { index < @marked_notes.size })
    and (every index, marked in @marked_notes {
      indexes.has(index) == marked.is_on(cell, position)
    })
    and (every j in 0..indexes.size {
      every i in 0..j { indexes[i] < indexes[j] }
    })
    and indexes.map(index => @marked_notes[index].note) == @notes_marked_on(cell, position)
}

internal spec fn MarkedNote.is_on(self, cell: Cell, position: [Size]) -> Bool {
  @cells.has(cell.first) or any mark in @headings { position.get(mark.0) == mark.1 }
}
