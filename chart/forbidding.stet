// Notes that forbid. Each is tried at up to three points, so that no reading gets round one.
//
// 1. At the point itself. `apply_notes` does this, since it comes to every note in turn.
// 2. At a cell, which is the point with each interpolated axis moved to that cell's own heading.
//    `check_at_cell` tries just that cell's marked notes there, straight after try 1 of them.
// 3. When snapped, which is the point with all of its near misses put on their headings.
//    `check_when_snapped` repeats tries 1 and 2 from there, after the general notes.
//
// Claims call the outcomes `is_permitted_…` and `is_forbidden_…`, with the endings `at_point`,
// `at_cell` and `when_snapped`.
part of chart

// Fails if one of the notes forbids the point, or might. Those that don't forbid are ignored.
fn check_not_forbidden(notes: [Frozen<Note>], point: Point, headings: [Text]) fails Refusal {
  claim succeeds == cannot_forbid(notes, point)
  claim if fails refusal { is_forbidden_by(notes, refusal, point, headings) }

  for note in notes {
    if note.change is not :forbid { continue }
    match note.trigger.verdict(point) {
      :does_not_apply => {}
      :depends_on(fact) => fail :missing_fact(fact, note.mark)
      :applies => fail :forbidden(note.mark, note.text, headings)
    }
  }
}

fn has_forbidding(notes: [Frozen<Note>]) -> Bool { notes.any(note => note.change is :forbid) }

// The point rules out each of the notes that forbids.
spec fn cannot_forbid(notes: [Frozen<Note>], point: Point) -> Bool {
  every note in notes {
    if note.change is :forbid { note.trigger.is_ruled_out(point) }
  }
}

// The refusal is from one of the notes that forbids, which applies or is in doubt.
spec fn is_forbidden_by(
  notes: [Frozen<Note>],
  refusal: Refusal,
  point: Point,
  headings: [Text],
) -> Bool {
  any note in notes {
    note.change is :forbid and note.explains(refusal, point, headings)
  }
}

// Try 1: at the point itself.

// This is about one cell's marked notes. For the general notes, claims use `cannot_forbid` itself.
spec fn Chart.is_permitted_at_point(self, point: Point, position: Position) -> Bool {
  @entered.cells.get(position) is some(cell)
    and cannot_forbid(@entered.notes_marked_on(cell, position), point)
}

spec fn Chart.is_forbidden_at_point(
  self,
  refusal: Refusal,
  point: Point,
  position: Position,
) -> Bool {
  cell = @entered.cells.get(position) else return false
  if not @entered.is_inside(position) { return false }
  notes = @entered.notes_marked_on(cell, position)
  is_forbidden_by(notes, refusal, point, @entered.name_of(position))
}

// Try 2: at a cell's own headings.

// Interpolation takes a cell for the figure at its headings, so it has to be permitted there too.
fn Chart.check_at_cell(
  self,
  notes: [Frozen<Note>],
  point: Point,
  position: Position,
  headings: [Text],
) fails Refusal {
  proved require @entered.is_inside(position), @are_marked_at(notes, position)
  proved require headings == @entered.name_of(position)
  claim succeeds == @is_permitted_at_cell(point, position)
  claim if @is_on_headings(point, position) and are_ruled_out(notes, point) { succeeds }
  claim if fails refusal { @is_forbidden_at_cell(refusal, point, position) }

  at_cell = @point_at_cell(point, position)
  prove every note in notes {
    if @is_on_headings(point, position) and note.trigger.is_ruled_out(point) {
      note.trigger.is_ruled_out(at_cell)
    }
  } by {
    note.trigger.stays_ruled_out(point, at_cell)
  }

  check_not_forbidden(notes, at_cell, headings)
}

// The other axes keep their values, since there a cell stands for every value that's taken to it.
fn Chart.point_at_cell(self, point: Point, position: Position) -> Point {
  proved require @entered.is_inside(position)
  claim @is_point_at_cell(result, point, position)

  var at_cell = copy point
  for at, axis in @entered.axes {
    if axis.policy == :interpolated { at_cell[axis.input.name] = axis.numbers[position[at]] }
  }

  at_cell
}

// `at_cell` is on the cell's heading of each interpolated axis, and is otherwise the same point.
spec fn Chart.is_point_at_cell(self, at_cell: Point, point: Point, position: [Size]) -> Bool {
  @entered.is_inside(position)
    and (every at, axis in @entered.axes {
      if axis.policy == :interpolated { at_cell.get(axis.input.name) == axis.numbers[position[at]] }
    })
    and every name: Text {
      at_cell.get(name) == point.get(name)
        or any axis in @entered.axes { axis.policy == :interpolated and axis.input.name == name }
    }
}

// At the cell's own headings, every note that could forbid it is ruled out.
spec fn Chart.is_permitted_at_cell(self, point: Point, position: Position) -> Bool {
  cell = @entered.cells.get(position) else return false
  every at_cell: Point {
    if @is_point_at_cell(at_cell, point, position) {
      cannot_forbid(@entered.notes_marked_on(cell, position), at_cell)
    }
  }
}

spec fn Chart.is_forbidden_at_cell(
  self,
  refusal: Refusal,
  point: Point,
  position: Position,
) -> Bool {
  cell = @entered.cells.get(position) else return false
  notes = @entered.notes_marked_on(cell, position)
  any at_cell: Point {
    @is_point_at_cell(at_cell, point, position)
      and is_forbidden_by(notes, refusal, at_cell, @entered.name_of(position))
  }
}

// Try 3: with the near misses snapped to their headings.

// A near miss is read from its heading's cells, so a note that forbids the heading forbids it too.
fn Chart.check_when_snapped(self, point: Point, cells: [CellInUse]) fails Refusal {
  proved require @are_cells_for(point, cells), @passes_first_two_tries(point)
  claim succeeds == @is_permitted_when_snapped(point)
  claim if fails refusal { @is_forbidden_when_snapped(refusal, point) }
  claim every position: Position {
    if @is_on_headings(point, position) { succeeds }
  } by {
    @misses_no_other_heading(point, position)
    @snaps_one_way(point, point)
  }

  prove every snapped: Point {
    if @is_snapped(snapped, point) {
      every position: Position { @may_use(snapped, position) == @may_use(point, position) }
    }
  } by {
    @snapping_keeps_cells(snapped, point)
  }

  if not has_forbidding(@entered.general_notes) and not @has_forbidding_on(cells) { return }
  snapped = @snap_near_misses(point, cells[0].used.position) else return

  proof @snaps_one_way(snapped, point)
  for at, cell in cells {
    invariant every i in 0..at {
      @is_permitted_at_point(snapped, cells[i].used.position)
        and @is_permitted_at_cell(snapped, cells[i].used.position)
    }

    notes = @entered.notes_at(cell.note_indexes)
    prove @may_use(snapped, cell.used.position) and @are_marked_at(notes, cell.used.position)
    check_not_forbidden(notes, snapped, cell.used.headings)
    @check_at_cell(notes, snapped, cell.used.position, cell.used.headings)
  }

  check_not_forbidden(@entered.general_notes, snapped, [])
}

fn Chart.has_forbidding_on(self, cells: [CellInUse]) -> Bool {
  proved require every cell in cells { @has_own_notes(cell) }
  claim every cell in cells {
    every point: Point {
      result
        or (@is_permitted_at_point(point, cell.used.position)
          and @is_permitted_at_cell(point, cell.used.position))
    }
  }

  cells.any(cell => {
    cell.note_indexes.any(index => @entered.marked_notes[index].note.change is :forbid)
  })
}

// Returns none if the point has no near miss. One is read at its heading alone, so `position` can
// be any of the point's cells.
fn Chart.snap_near_misses(self, point: Point, position: Position) -> Point? {
  proved require @entered.is_inside(position), @may_use(point, position)
  claim @is_snapped(result else point, point)

  proof @misses_no_other_heading(point, position)
  var snapped: Point? = none
  for at, axis in @entered.axes {
    invariant every i in 0..at {
      if has_near_miss_of(point, @entered.axes[i], position[i]) {
        (snapped else point).get(@entered.axes[i].input.name)
          == @entered.axes[i].numbers[position[i]]
      }
    }

    invariant every name: Text {
      (snapped else point).get(name) == point.get(name) or any i in 0..at {
        @entered.axes[i].input.name == name
          and has_near_miss_of(point, @entered.axes[i], position[i])
      }
    }

    if not axis.sees_near_miss_of(position[at], point[axis.input.name]) { continue }
    var next = snapped.take() else copy point
    next[axis.input.name] = axis.numbers[position[at]]
    snapped = next
  }

  snapped
}

// `snapped` has every near miss on its heading, and is otherwise the same point.
spec fn Chart.is_snapped(self, snapped: Point, point: Point) -> Bool {
  (every axis in @entered.axes {
    every heading, number in axis.numbers {
      if has_near_miss_of(point, axis, heading) { snapped.get(axis.input.name) == number }
    }
  })
    and every name: Text {
      snapped.get(name) == point.get(name) or any axis in @entered.axes {
        axis.input.name == name
          and any heading in 0..axis.numbers.size { has_near_miss_of(point, axis, heading) }
      }
    }
}

spec fn has_near_miss_of(point: Point, axis: Axis, heading: Int) -> Bool {
  point.get(axis.input.name) is some(value) and axis.is_near_miss_of(heading, value)
}

spec fn Chart.is_permitted_when_snapped(self, point: Point) -> Bool {
  opaque

  every snapped: Point {
    if @is_snapped(snapped, point) { @passes_first_two_tries(snapped) }
  }
}

spec fn Chart.passes_first_two_tries(self, point: Point) -> Bool {
  cannot_forbid(@entered.general_notes, point) and every position: Position {
    if @may_use(point, position) {
      @is_permitted_at_point(point, position) and @is_permitted_at_cell(point, position)
    }
  }
}

spec fn Chart.is_forbidden_when_snapped(self, refusal: Refusal, point: Point) -> Bool {
  opaque

  any snapped: Point {
    @is_snapped(snapped, point)
      and (is_forbidden_by(@entered.general_notes, refusal, snapped, []) or any position: Position {
        @may_use(snapped, position)
          and (@is_forbidden_at_point(refusal, snapped, position)
            or @is_forbidden_at_cell(refusal, snapped, position))
      })
  }
}
