// An answer, with the working that led to it.
import ./figure { Figure }
import ./footnote { UsedNote }
import ./grid { Position, Span }
import ./problems { cell_name }

// `figure` is the sum of each cell's figure times its weight, as changed by the general `notes`.
pub data Reading { figure: Figure, cells: List<UsedCell>, notes: List<UsedNote> }

// A merged cell is listed for each set of headings that it's read under.
pub type UsedCell {
  internal position: Position,
  pub headings: List<Text>,  // one for each axis, as it was entered
  pub merged: List<Span>?,   // the block that the cell covers, if it's merged
  pub printed: Figure,
  pub notes: List<UsedNote>,
  pub figure: Figure,  // what the notes made of the printed figure
  pub weight: Figure,  // The weights of a reading add up to 1.
}

pub UsedCell is Equal

// Prints the figure, and under it a line for each cell and note.
pub Reading is Shown {
  fn text(self) -> Text {
    var text = "{@figure}"
    for cell in @cells {
      text.add("\n  {cell_name(cell.headings)} is {cell.printed}")
      if cell.merged is not none { text.add(" (merged)") }
      if @cells.size > 1 { text.add(", with weight {cell.weight}") }
      for note in cell.notes { text.add("\n    {note_line(note)}") }
    }

    for note in @notes { text.add("\n  {note_line(note)}") }
    text
  }
}

fn note_line(note: UsedNote) -> Text {
  ending = match (note.tally, note.before == note.after) {
    (none, true) => ""
    (none, false) => " ({note.before} becomes {note.after})"
    (some(tally), true) => " (count {tally.count}, amount {tally.amount})"
    (some(tally), false) =>
      " (count {tally.count}, amount {tally.amount}, {note.before} becomes {note.after})"
  }

  "note {note.mark}: {note.text}{ending}"
}
