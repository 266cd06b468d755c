// Past an end, one of two cells has a negative weight, so a marked note could work backward. Only a
// note that adds to, multiplies or replaces both of them does the same to the figure.
part of chart

spec fn Chart.is_safe_to_extrapolate(self, point: Point) -> Bool {
  opaque

  every along in 0..@entered.axes.size { @is_safe_along(point, along) }
}

spec fn Chart.is_safe_along(self, point: Point, along: Int) -> Bool {
  not @is_extrapolated(point, along)
    or every marked in @entered.marked_notes { not @is_in_the_way(marked, point, along) }
}

spec fn Chart.is_extrapolated(self, point: Point, along: Int) -> Bool {
  @entered.axes.get(along) is some(axis)
    and point.get(axis.input.name) is some(value)
    and axis.is_extrapolated_at(value)
}

// The note applies to one of two cells along the axis, and limits it or changes only that one.
spec fn Chart.is_in_the_way(self, marked: MarkedNote, point: Point, along: Int) -> Bool {
  :fixed(operation, _) | :counted(operation, _) = marked.note.change else return false
  marked.note.trigger.is_met(point) and any one: Position {
    any other: Position {
      @are_paired(point, along, one, other)
        and @is_marked_on(marked, one)
        and (operation is :raise_to | :cap_at or not @is_marked_on(marked, other))
    }
  }
}

// The point uses both cells, and they differ on just that axis.
spec fn Chart.are_paired(self, point: Point, along: Int, one: Position, other: Position) -> Bool {
  @may_use(point, one)
    and @may_use(point, other)
    and every at in 0..@entered.axes.size { (one[at] != other[at]) == (at == along) }
}

spec fn Chart.is_marked_on(self, marked: MarkedNote, position: Position) -> Bool {
  @entered.cells.get(position) is some(cell) and marked.is_on(cell, position)
}
