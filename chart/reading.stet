// An answer, with the working that led to it.
import ./figure { Figure }
import ./footnote { UsedNote }
import ./grid { Span }

// `figure` is the sum of each cell's figure times its weight, as changed by the general `notes`.
pub data Reading { figure: Figure, cells: List<UsedCell>, notes: List<UsedNote> }

// A merged cell is listed for each set of headings that it's read under.
pub data UsedCell {
  headings: List<Text>,  // one for each axis, as it was entered
  merged: List<Span>?,   // the block that the cell covers, if it's merged
  printed: Figure,
  notes: List<UsedNote>,
  figure: Figure,  // what the notes made of the printed figure
  weight: Figure,  // The weights of a reading add up to 1.
}
