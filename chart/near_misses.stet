// A near miss is read from its heading's cells, so a note that forbids the heading forbids it too.
part of chart

spec fn Chart.is_permitted_if_aligned(self, point: Point) -> Bool {
  opaque

  every aligned: Point {
    if @is_aligned(aligned, point) { @is_permitted(aligned) }
  }
}

// `aligned` has every near miss on its heading, and is otherwise the same point.
spec fn Chart.is_aligned(self, aligned: Point, point: Point) -> Bool {
  (every axis in @entered.axes {
    every heading, number in axis.numbers {
      if just_misses(point, axis, heading) { aligned.get(axis.input.name) == number }
    }
  })
    and every name: Text {
      aligned.get(name) == point.get(name) or any axis in @entered.axes {
        axis.input.name == name
          and any heading in 0..axis.numbers.size { just_misses(point, axis, heading) }
      }
    }
}

spec fn just_misses(point: Point, axis: Axis, heading: Int) -> Bool {
  point.get(axis.input.name) is some(value)
    and axis.is_near(heading, value)
    and not axis.is_on(heading, value)
}

// The point rules out every note that could forbid it, or forbid a cell that it needs.
spec fn Chart.is_permitted(self, point: Point) -> Bool {
  (every position: Position {
    if @may_use(point, position) { @is_cell_permitted(point, position) }
  })
    and cannot_forbid(@entered.general_notes, point)
}

spec fn Chart.is_cell_permitted(self, point: Point, position: Position) -> Bool {
  @entered.cells.get(position) is some(cell)
    and cannot_forbid(@entered.notes_marked_on(cell, position), point)
    and @is_permitted_itself(point, position)
}
