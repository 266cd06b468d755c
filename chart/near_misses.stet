// A near miss is read from its heading's cells, so a note that forbids the heading forbids it too.
part of chart

// Tries the notes that forbid again, with all of the point's near misses on their headings.
fn Chart.check_near_misses(self, point: Point, cells: [CellInUse]) fails Refusal {
  proved require @are_cells_for(point, cells), @is_permitted(point)
  claim succeeds == @is_permitted_if_aligned(point)
  claim if fails refusal { @is_forbidden_if_aligned(refusal, point) }
  claim every position: Position {
    if @is_on_headings(point, position) { succeeds }
  } by {
    @misses_no_other_heading(point, position)
    @aligns_one_way(point, point)
  }

  prove every aligned: Point {
    if @is_aligned(aligned, point) {
      every position: Position { @may_use(aligned, position) == @may_use(point, position) }
    }
  } by {
    @aligning_keeps_cells(aligned, point)
  }

  can_forbid = has_forbidding(@entered.general_notes) or cells.any(cell => {
    cell.note_indexes.any(index => @entered.marked_notes[index].note.change is :forbid)
  })

  if not can_forbid { return }
  aligned = @aligned(point, cells[0].used.position) else return

  proof @aligns_one_way(aligned, point)
  for at, cell in cells {
    invariant every i in 0..at { @is_cell_permitted(aligned, cells[i].used.position) }

    notes = @entered.notes_at(cell.note_indexes)
    check_not_forbidden(notes, aligned, cell.used.headings)
    @check_cell_itself(notes, aligned, cell.used.position, cell.used.headings)
  }

  check_not_forbidden(@entered.general_notes, aligned, [])
}

// Returns none if the point has no near miss. One is read at its heading alone, so `position` can
// be any of the point's cells.
fn Chart.aligned(self, point: Point, position: Position) -> Point? {
  proved require @entered.is_inside(position), @may_use(point, position)
  claim @is_aligned(result else point, point)

  proof @misses_no_other_heading(point, position)
  var aligned: Point? = none
  for at, axis in @entered.axes {
    invariant every i in 0..at {
      if just_misses(point, @entered.axes[i], position[i]) {
        (aligned else point).get(@entered.axes[i].input.name)
          == @entered.axes[i].numbers[position[i]]
      }
    }

    invariant every name: Text {
      (aligned else point).get(name) == point.get(name) or any i in 0..at {
        @entered.axes[i].input.name == name and just_misses(point, @entered.axes[i], position[i])
      }
    }

    if not axis.is_just_off(position[at], point[axis.input.name]) { continue }
    var moved = aligned.take() else copy point
    moved[axis.input.name] = axis.numbers[position[at]]
    aligned = moved
  }

  aligned
}

spec fn Chart.is_permitted_if_aligned(self, point: Point) -> Bool {
  opaque

  every aligned: Point {
    if @is_aligned(aligned, point) { @is_permitted(aligned) }
  }
}

// The refusal is one that a note that forbids gives the point, once it's on its headings.
spec fn Chart.is_forbidden_if_aligned(self, refusal: Refusal, point: Point) -> Bool {
  opaque

  any aligned: Point {
    @is_aligned(aligned, point)
      and (is_forbidden_by(@entered.general_notes, refusal, aligned, []) or any position: Position {
        @may_use(aligned, position) and @is_cell_forbidden(refusal, aligned, position)
      })
  }
}

// `aligned` has every near miss on its heading, and is otherwise the same point.
spec fn Chart.is_aligned(self, aligned: Point, point: Point) -> Bool {
  (every axis in @entered.axes {
    every heading, number in axis.numbers {
      if just_misses(point, axis, heading) { aligned.get(axis.input.name) == number }
    }
  })
    and every name: Text {
      aligned.get(name) == point.get(name) or any axis in @entered.axes {
        axis.input.name == name
          and any heading in 0..axis.numbers.size { just_misses(point, axis, heading) }
      }
    }
}

spec fn just_misses(point: Point, axis: Axis, heading: Int) -> Bool {
  point.get(axis.input.name) is some(value)
    and axis.is_near(heading, value)
    and not axis.is_on(heading, value)
}

// The point rules out every note that could forbid it, or forbid a cell that it needs.
spec fn Chart.is_permitted(self, point: Point) -> Bool {
  (every position: Position {
    if @may_use(point, position) { @is_cell_permitted(point, position) }
  }) and cannot_forbid(@entered.general_notes, point)
}

spec fn Chart.is_cell_permitted(self, point: Point, position: Position) -> Bool {
  @entered.cells.get(position) is some(cell)
    and cannot_forbid(@entered.notes_marked_on(cell, position), point)
    and @is_permitted_itself(point, position)
}

spec fn Chart.is_cell_forbidden(self, refusal: Refusal, point: Point, position: Position) -> Bool {
  cell = @entered.cells.get(position) else return false
  if not @entered.is_inside(position) { return false }
  (notes, headings) = (@entered.notes_marked_on(cell, position), @entered.name_of(position))
  is_forbidden_by(notes, refusal, point, headings)
    or @is_forbidden_itself(notes, refusal, point, position, headings)
}
