// The search for a cell that was left out.
part of draft

// Returns the first position that has no cell yet. It visits at most one more position than there
// are cells, however large the axes make the chart.
internal fn Draft.first_gap(self) -> Position? {
  claim if result is some(gap) { @is_inside(gap) and not @cells.has(gap) }
  claim if result is none { @is_complete() }

  var position: Position = List.filled(@axes.size, 0)
  for passed in 0..@cells.size {
    // The position stays in the chart, and all that it has passed are cells.
    invariant @is_inside(position)
    invariant @cells.keys().count(key => is_before(key, position)) >= passed
    invariant every other: Position {
      if @is_inside(other) and is_before(other, position) { @cells.has(other) }
    }

    if not @cells.has(position) { break }
    spec previous = position
    if not @advance(edit position) { return none }
    proof passes_one_more(@cells.keys(), previous, position)
  }

  position
}

// Counts up like an odometer, and returns false if it rolls over.
fn Draft.advance(self, edit position: Position) -> Bool {
  proved require @is_inside(position)
  claim @is_inside(position)
  claim if result { is_before(old position, position) }
  claim every other: Position {
    if @is_inside(other) and (not result or is_before(other, position)) {
      other == old position or is_before(other, old position)
    }
  }

  for at, axis in reverse @axes {
    invariant position.size == @axes.size
    invariant every i in 0..at { position[i] == (old position)[i] }
    invariant every i in at..@axes.size {
      position[i] == 0 and (old position)[i] == @axes[i].headings.size - 1
    }

    position[at] = (position[at] + 1) % axis.headings.size
    if position[at] > 0 { return true }
  }

  false
}

internal spec fn Draft.is_complete(self) -> Bool {
  every position: Position {
    if @is_inside(position) { @cells.has(position) }
  }
}

// The order in which an odometer counts.
spec fn is_before(a: [Size], b: [Size]) -> Bool {
  a.size == b.size and any at in 0..a.size {
    a[at] < b[at] and every i in 0..at { a[i] == b[i] }
  }
}
