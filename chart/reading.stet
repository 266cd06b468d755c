// An answer, with the working that led to it.
import ./figure { Figure }

// `figure` is the sum of each cell's figure times its weight.
pub data Reading { figure: Figure, cells: List<UsedCell> }

// `headings` has one for each axis, as it was entered. The weights of a reading add up to 1.
pub data UsedCell { headings: List<Text>, figure: Figure, weight: Figure }
