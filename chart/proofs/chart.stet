// Lemmas for the claims on a reading.
part of chart

proof fn Chart.weighs_as_stops(self, point: Point, stops: [Stop], position: [Size]) {
  require position.size <= stops.size, stops.size == @entered.axes.size
  require every at, axis in @entered.axes { is_stop_for(point, axis, stops[at]) }
  require every at, heading in position { stops[at].draws_on(heading) }
  claim weight_among(stops, position).equals(@weight_of(point, position))

  heading = position.last() else return
  at = position.size - 1
  axis = @entered.axes[at]
  value = point.get(axis.input.name) else return
  @weighs_as_stops(point, stops, position[..at])
  same_product(
    weight_among(stops, position[..at]),
    stops[at].weight_of(heading),
    @weight_of(point, position[..at]),
    axis.weight_of(heading, value),
  )
}

proof fn Chart.weighs_at_least_zero(self, point: Point, position: [Size]) {
  require not @is_extrapolated(point), position.size <= @entered.axes.size
  require every at, heading in position {
    point.get(@entered.axes[at].input.name) is some(value)
      and @entered.axes[at].may_use(heading, value)
  }

  claim @weight_of(point, position).top >= 0

  heading = position.last() else return
  axis = @entered.axes[position.size - 1]
  @weighs_at_least_zero(point, position[..position.size - 1])
  if point.get(axis.input.name) is some(value) { axis.weighs_at_least_zero(heading, value) }
}

proof fn mean_is_between(mean: Figure, cells: [UsedCell]) {
  require every cell in cells { cell.weight.top() >= 0 }
  require exact(mean).equals(weighted_total(cells))
  require sum_of(cells.map(cell => cell.weight)).equals(whole(1))
  claim is_between_cells(mean, cells)

  weights = sum_of(cells.map(cell => cell.weight))
  prove every limit: Figure {
    every side: Side {
      if (every cell in cells { exact(cell.figure).is_within(exact(limit), side) }) {
        exact(mean).is_within(exact(limit), side)
      }
    }
  } by {
    total_is_within(cells, exact(limit), side)
    (total, share) = (weighted_total(cells), exact(limit).times(weights))
    match side {
      :at_most => same_order(exact(mean), exact(limit), total, share)
      :at_least => same_order(exact(limit), exact(mean), share, total)
    }
  }
}

proof fn total_is_within(cells: [UsedCell], limit: Ratio, side: Side) {
  require limit.bottom > 0
  require every cell in cells {
    cell.weight.top() >= 0 and exact(cell.figure).is_within(limit, side)
  }

  claim weighted_total(cells).is_within(limit.times(sum_of(cells.map(cell => cell.weight))), side)

  last = cells.last() else return
  rest = cells[..cells.size - 1]
  total_is_within(rest, limit, side)
  weights = sum_of(rest.map(cell => cell.weight))
  adds_within(weighted_total(rest), weights, exact(last.figure), exact(last.weight), limit, side)
}

proof fn Chart.snapping_keeps_cells(self, snapped: Point, point: Point) {
  require @is_snapped(snapped, point)
  claim every position: Position { @may_use(snapped, position) == @may_use(point, position) }

  prove every axis in @entered.axes {
    every heading: Size {
      (snapped.get(axis.input.name) is some(value) and axis.may_use(heading, value))
        == (point.get(axis.input.name) is some(value) and axis.may_use(heading, value))
    }
  } by {
    if point.get(axis.input.name) is some(value) { axis.reads_a_near_miss_as_its_heading(value) }
  }
}

// Snapped points differ only in the order of their names, so any one of them settles it.
proof fn Chart.snaps_one_way(self, snapped: Point, point: Point) {
  require @is_snapped(snapped, point)
  claim @is_permitted_when_snapped(point) == @passes_first_two_tries(snapped)

  prove every other: Point {
    if @is_snapped(other, point) and @passes_first_two_tries(snapped) {
      @passes_first_two_tries(other)
    }
  } by {
    @permits_alike(snapped, other)
  }
}

proof fn Chart.permits_alike(self, point: Point, other: Point) {
  require @passes_first_two_tries(point), every name: Text { other.get(name) == point.get(name) }
  claim @passes_first_two_tries(other)
}

proof fn Chart.misses_no_other_heading(self, point: Point, position: Position) {
  require @may_use(point, position) or @is_on_headings(point, position)
  claim every at, axis in @entered.axes {
    every heading in 0..axis.numbers.size {
      if has_near_miss_of(point, axis, heading) { heading == position[at] }
    }
  } by {
    if point.get(axis.input.name) is some(value) { axis.is_near_no_other(position[at], value) }
  }
}

proof fn Chart.is_safe_without_notes(self, point: Point, cells: [CellInUse]) {
  require @are_cells_for(point, cells)
  require every cell in cells {
    @is_true_account(point, cell.used) and cell.used.notes.is_empty()
  }

  claim @is_safe_to_extrapolate(point)

  prove every cell in cells {
    every marked in @entered.marked_notes {
      if @is_marked_on(marked, cell.used.position) { not marked.note.trigger.is_met(point) }
    }
  } by {
    if @entered.cells.get(cell.used.position) is some(entered) {
      prove @entered.notes_marked_on(entered, cell.used.position).has(marked.note)
    }
  }
}
