// Past an end, one of two cells has a negative weight, so a marked note could work backward. Only a
// note that adds to, multiplies or replaces both of them does the same to the figure.
part of chart

fn Chart.check_extrapolation(self, point: Point, stops: [Stop], cells: [CellInUse]) fails Refusal {
  proved require stops.size == @entered.axes.size
  proved require every at, axis in @entered.axes { is_stop_for(point, axis, stops[at]) }
  proved require @are_cells_for(point, cells)
  proved require every cell in cells { @is_true_account(point, cell.used) }
  claim succeeds == @is_safe_to_extrapolate(point)
  claim if fails refusal { @is_stopped_extrapolating(refusal, point) }
  claim if are_on_headings(stops) { succeeds }

  if cells.all(cell => cell.used.notes.is_empty()) {
    proof @is_safe_without_notes(point, cells)
    return
  }

  for along, axis in @entered.axes {
    invariant every earlier in 0..along { @is_safe_along(point, earlier) }

    proof axis.stop_shows_extrapolation(stops[along], point[axis.input.name])
    :between(lower, _) = stops[along] else continue
    if not axis.is_past_an_end(point[axis.input.name]) { continue }
    index = @first_in_the_way(point, along, lower, cells) else continue
    note = @entered.marked_notes[index].note
    fail :extrapolated_through_note(axis.input.name, note.mark, note.text)
  }
}

// Returns the index of the earliest note that stops an axis being extrapolated from the heading
// `lower` and the next.
fn Chart.first_in_the_way(
  self,
  point: Point,
  along: Size,
  lower: LowerHeading,
  cells: [CellInUse],
) -> NoteIndex? {
  proved require @are_cells_for(point, cells), @uses_two(point, along, lower)
  claim if result is some(index) { @is_first_in_the_way(index, point, along) }
  claim if result is none { @is_safe_along(point, along) }

  var first: NoteIndex? = none
  for at, cell in cells {
    invariant if first is some(index) {
      @entered.marked_notes.get(index) is some(marked) and @is_in_the_way(marked, point, along)
    }

    invariant every i in 0..at {
      every index, marked in @entered.marked_notes {
        if @is_in_the_way_at(marked, point, along, cells[i].used.position) {
          first is some(least) and least <= index
        }
      }
    }

    index = @first_on_cell(point, along, lower, cell) else continue
    first = min(first else index, index)
  }

  first
}

fn Chart.first_on_cell(
  self,
  point: Point,
  along: Size,
  lower: LowerHeading,
  cell: CellInUse,
) -> NoteIndex? {
  proved require @may_use(point, cell.used.position), @has_own_notes(cell)
  proved require @uses_two(point, along, lower)
  claim if result is some(index) {
    @entered.marked_notes.get(index) is some(marked)
      and @is_in_the_way_at(marked, point, along, cell.used.position)
  }

  claim every index, marked in @entered.marked_notes {
    if @is_in_the_way_at(marked, point, along, cell.used.position) {
      result is some(least) and least <= index
    }
  }

  position = cell.used.position
  var other = copy position
  other[along] = if position[along] == lower { lower + 1 } else { lower }
  prove @are_paired(point, along, position, other)

  beside = @entered.cells.get(other) else panic("a chart has a cell at every position")
  for at, index in cell.note_indexes {
    invariant every earlier in cell.note_indexes[..at] {
      not @is_in_the_way_at(@entered.marked_notes[earlier], point, along, position)
    }

    marked = @entered.marked_notes[index]
    :fixed(operation, _) | :counted(operation, _) = marked.note.change else continue
    carries_over = match operation {
      :add | :multiply | :replace => marked.covers(beside, other)
      :raise_to | :cap_at => false
    }

    if not carries_over and marked.note.trigger.verdict(point) is :applies { return index }
  }

  none
}

spec fn Chart.is_safe_to_extrapolate(self, point: Point) -> Bool {
  opaque

  every along in 0..@entered.axes.size { @is_safe_along(point, along) }
}

spec fn Chart.is_safe_along(self, point: Point, along: Int) -> Bool {
  not @is_extrapolated_along(point, along)
    or every marked in @entered.marked_notes { not @is_in_the_way(marked, point, along) }
}

// The refusal names the first axis that can't be extrapolated, and the earliest note in its way.
spec fn Chart.is_stopped_extrapolating(self, refusal: Refusal, point: Point) -> Bool {
  opaque

  :extrapolated_through_note(name, mark, text) = refusal else return false
  any along, axis in @entered.axes {
    name == axis.input.name
      and @is_extrapolated_along(point, along)
      and (every earlier in 0..along { @is_safe_along(point, earlier) })
      and any index, marked in @entered.marked_notes {
        @is_first_in_the_way(index, point, along)
          and mark == marked.note.mark
          and text == marked.note.text
      }
  }
}

spec fn Chart.is_first_in_the_way(self, index: Int, point: Point, along: Int) -> Bool {
  @entered.marked_notes.get(index) is some(marked)
    and @is_in_the_way(marked, point, along)
    and every earlier in 0..index {
      not @is_in_the_way(@entered.marked_notes[earlier], point, along)
    }
}

spec fn Chart.uses_two(self, point: Point, along: Int, lower: Int) -> Bool {
  @entered.axes.get(along) is some(axis)
    and point.get(axis.input.name) is some(value)
    and every heading: Size {
      axis.may_use(heading, value) == (heading == lower or heading == lower + 1)
    }
}

spec fn Chart.is_extrapolated_along(self, point: Point, along: Int) -> Bool {
  @entered.axes.get(along) is some(axis)
    and point.get(axis.input.name) is some(value)
    and axis.is_extrapolated_at(value)
}

spec fn Chart.is_extrapolated(self, point: Point) -> Bool {
  any along in 0..@entered.axes.size { @is_extrapolated_along(point, along) }
}

spec fn Chart.is_in_the_way(self, marked: MarkedNote, point: Point, along: Int) -> Bool {
  any position: Position { @is_in_the_way_at(marked, point, along, position) }
}

// The note applies to this one of two cells along the axis, and limits it or isn't on the other.
spec fn Chart.is_in_the_way_at(
  self,
  marked: MarkedNote,
  point: Point,
  along: Int,
  position: Position,
) -> Bool {
  :fixed(operation, _) | :counted(operation, _) = marked.note.change else return false
  marked.note.trigger.is_met(point) and @is_marked_on(marked, position) and any other: Position {
    @are_paired(point, along, position, other)
      and (operation is :raise_to | :cap_at or not @is_marked_on(marked, other))
  }
}

// The point uses both cells, and they differ on just that axis.
spec fn Chart.are_paired(self, point: Point, along: Int, one: Position, other: Position) -> Bool {
  @may_use(point, one)
    and @may_use(point, other)
    and every at in 0..@entered.axes.size { (one[at] != other[at]) == (at == along) }
}

spec fn Chart.is_marked_on(self, marked: MarkedNote, position: Position) -> Bool {
  @entered.cells.get(position) is some(cell) and marked.is_on(cell, position)
}
