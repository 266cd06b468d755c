// A finished chart, and how it's read.
part extrapolation, forbidding, proofs/chart

import ./axis { Axis, LowerHeading, Stop }
import ./draft { Draft, MarkedNote, NoteIndex }
import ./figure { Figure }
import ./footnote { Note, UsedNote, apply_notes, applying, is_working }
import ./grid { Corner, Position, corners_around, is_around, weight_among, weights_of }
import ./grid { are_on_headings }
import ./input { Point }
import ./problems { Mistake, Refusal }
import ./ratio { Ratio, equals_chain, exact, same_product, same_sum, sum_of, whole }
import ./ratio { Side, adds_within, same_order, same_sign }
import ./reading { Reading, UsedCell }

// A chart that has every one of its cells. It never changes.
pub type Chart { entered: Draft }
  claim @entered.is_complete()

// A cell while it's being read. `note_indexes` has all the notes that are marked on it, whether or
// not they apply.
data CellInUse { used: UsedCell, note_indexes: List<NoteIndex> }

// Fails if a cell was left out, since a forgotten cell shouldn't pass for a blank.
pub fn Chart.new(take draft: Draft) -> Chart fails Mistake {
  claim succeeds == draft.is_complete()
  claim if succeeds { identical(result.entered, draft) }

  if draft.first_gap() is some(position) { fail :left_out(draft.headings_at(position)) }
  Chart { entered: draft }
}

// Reads the chart at a point, which is pairs of a name and its value, in any order. An Int, a
// Decimal or another chart's Figure goes in exactly as "{value}".
pub fn Chart.read(self, point: [(Text, Text)]) -> Reading fails Refusal {
  // A caller gets just what `read_at` gives, so its claims hold here too.
  claim if @parse_point(point) returns parsed {
    succeeds == @has_answer(parsed)
      and (if succeeds { result == @read_at(parsed) })
      and (if fails refusal { @explains(refusal, parsed) })
  }

  claim if @parse_point(point) fails refusal { fails refusal }

  @read_at(@parse_point(point))
}

fn Chart.parse_point(self, pairs: [(Text, Text)]) -> Point fails Refusal {
  claim succeeds == @is_well_given(pairs)
  claim if succeeds { @is_given_by(result, pairs) }

  var point = Point()
  for at, (name, text) in pairs {
    invariant @is_well_given(pairs[..at]) and @is_given_by(point, pairs[..at])

    input = @entered.inputs.get(name) else fail :unknown_name(name)
    if point.has(name) { fail :given_twice(name) }
    point[name] = input.value_of(text) else fail :unknown_value(name, text)
  }

  point
}

fn Chart.read_at(self, point: Point) -> Reading fails Refusal {
  // A point on the headings gives that cell exactly, unless a footnote applies.
  claim every position: Position {
    if @is_on_headings(point, position) and @plain_figure(point, position) is some(printed) {
      succeeds and result.figure.equals(printed)
    }
  }

  // A point is answered unless an axis, a cell that it needs or a note stops it.
  claim succeeds == @has_answer(point)
  claim if fails refusal { @explains(refusal, point) }

  // No axis is read beyond its ends, unless it allows that.
  claim if succeeds {
    every axis in @entered.axes {
      point.get(axis.input.name) is some(value) and axis.reaches(value)
    }
  }

  // Each listed cell is one that every axis allows, isn't forbidden, and has had its footnotes.
  claim if succeeds { result.cells.size >= 1 }
  claim if succeeds {
    every used in result.cells {
      @may_use(point, used.position) and @is_true_account(point, used)
    }
  }

  // Interpolation can't get at a cell that would be forbidden to someone who asked for it.
  claim if succeeds {
    every used in result.cells { @is_permitted_at_cell(point, used.position) }
  }

  // Nor can a near miss get a figure that would be forbidden on its headings.
  claim if succeeds { @is_permitted_when_snapped(point) }

  // Every cell that the axes allow is listed, once.
  claim every position: Position {
    if succeeds and @may_use(point, position) {
      any used in result.cells { used.position == position }
    }
  }

  claim if succeeds {
    every j, used in result.cells {
      every i in 0..j { result.cells[i].position != used.position }
    }
  }

  // A cell's weight is the product of its heading's weight on each axis.
  claim if succeeds {
    every used in result.cells { exact(used.weight).equals(@weight_of(point, used.position)) }
  }

  // The weights add up to 1.
  claim if succeeds {
    sum_of(result.cells.map(used => used.weight)).equals(whole(1))
  }

  // The figure is the sum of each listed cell times its weight, and then has had the general notes.
  claim if succeeds {
    exact(before_notes(result)).equals(weighted_total(result.cells))
  }

  claim if succeeds {
    is_noted(point, @entered.general_notes, before_notes(result), result.notes, result.figure)
  }

  // Unless an axis is extrapolated, the sum is between the least and the largest of the cells.
  claim if succeeds and not @is_extrapolated(point) {
    is_between_cells(before_notes(result), result.cells)
  }

  // If one is, a marked note only adds to, multiplies or replaces both of its cells alike.
  claim if succeeds { @is_safe_to_extrapolate(point) }

  stops = @stops_at(point)
  prove every position: Position { is_around(position, stops) == @may_use(point, position) }
  corners = corners_around(stops)
  prove every corner in corners {
    exact(corner.weight).equals(@weight_of(point, corner.position))
  } by {
    @weighs_as_stops(point, stops, corner.position)
    equals_chain(
      exact(corner.weight),
      weight_among(stops, corner.position),
      @weight_of(point, corner.position),
    )
  }

  var cells = List<CellInUse>()
  cells.reserve_exact(corners.size)
  spec around = corners
  for at, corner in take corners {
    invariant cells.size == at
    invariant every i, cell in cells {
      cell.used.position == around[i].position
        and cell.used.weight == around[i].weight
        and @is_true_account(point, cell.used)
        and @has_own_notes(cell)
    }

    cells.push(@use_cell(corner, point))
  }

  spec listed = used_of(cells)
  prove listed.map(used => used.weight) == weights_of(around)
  total = weighted_sum(cells)
  prove if not @is_extrapolated(point) { is_between_cells(total, listed) } by {
    prove every used in listed { used.weight.top() >= 0 } by {
      @weighs_at_least_zero(point, used.position)
      same_sign(exact(used.weight), @weight_of(point, used.position))
    }

    mean_is_between(total, listed)
  }

  (figure, notes) = apply_notes(@entered.general_notes, total, point, [])
  prove every position: Position {
    if @is_on_headings(point, position) and @plain_figure(point, position) is some(printed) {
      are_on_headings(stops) and figure.equals(printed)
    }
  } by {
    prove are_on_headings(stops)
    prove around[0].position == position
    prove figure == total
  }

  @check_when_snapped(point, cells)
  @check_extrapolation(point, stops, cells)
  Reading { figure, cells: into_used(cells), notes }
}

fn Chart.stops_at(self, point: Point) -> List<Stop> fails Refusal {
  claim if succeeds { result.size == @entered.axes.size }
  claim if succeeds {
    every at, axis in @entered.axes { is_stop_for(point, axis, result[at]) }
  }

  claim if fails {
    every position: Position { not @is_on_headings(point, position) }
  }

  claim succeeds == @accepts(point)
  claim if fails refusal { @is_stopped_by_axis(refusal, point) }

  var stops = List<Stop>()
  for at, axis in @entered.axes {
    invariant stops.size == at

    value = point.get(axis.input.name) else fail :missing_axis(axis.input.name)
    stops.push(axis.locate(value))
  }

  stops
}

fn Chart.use_cell(self, take corner: Corner, point: Point) -> CellInUse fails Refusal {
  proved require @entered.is_inside(corner.position)
  claim if succeeds {
    result.used.position == (old corner).position and result.used.weight == (old corner).weight
  }

  claim if succeeds { @is_true_account(point, result.used) }
  claim if succeeds { @has_own_notes(result) }
  claim succeeds == @can_use(point, (old corner).position)
  claim if fails refusal { @is_stopped_by_cell(refusal, point, (old corner).position) }
  claim if @is_on_headings(point, (old corner).position)
      and @plain_figure(point, (old corner).position) is some(printed) {
    succeeds and result.used.figure == printed
  }

  Corner { position, weight } = take corner
  cell = @entered.cells.get(position) else panic("a chart has a cell at every position")
  headings = @entered.headings_at(position)
  printed = match cell.content {
    :blank(reason) => fail :blank(headings, reason)
    :printed(number) => number
  }

  note_indexes = @entered.find_notes(cell, position)
  notes = @entered.notes_at(note_indexes)
  (figure, applied) = apply_notes(notes, printed, point, headings)

  // This step spares the prover a long search.
  prove if are_ruled_out(notes, point) { applied.is_empty() and figure == printed }

  if has_forbidding(notes) { @check_at_cell(notes, point, position, headings) }
  used = UsedCell {
    position,
    headings,
    merged: cell.merged,
    printed,
    notes: applied,
    figure,
    weight,
  }

  CellInUse { used, note_indexes }
}

fn weighted_sum(cells: [CellInUse]) -> Figure {
  claim if cells.size == 1 and cells[0].used.weight.is_ratio(1, 1) {
    result.equals(cells[0].used.figure)
  }

  claim exact(result).equals(weighted_total(used_of(cells)))

  var total = Figure.of(0)
  for at, cell in cells {
    invariant if at == 0 { total.top() == 0 }
    invariant exact(total).equals(weighted_total(used_of(cells)[..at]))

    used = cell.used
    part = used.figure.mul(used.weight)
    next = total.add(part)
    proof used.figure.survives_whole_weight(used.weight, part, total, next)
    spec before = weighted_total(used_of(cells)[..at])
    spec term = exact(used.figure).times(exact(used.weight))
    proof same_sum(exact(total), exact(part), before, term)
    proof equals_chain(exact(next), exact(total).plus(exact(part)), before.plus(term))
    total = next
  }

  total
}

fn into_used(take cells: List<CellInUse>) -> List<UsedCell> {
  claim result == used_of(old cells)

  var used = List<UsedCell>()
  used.reserve_exact(cells.size)
  for cell in take cells { used.push(cell.used) }

  used
}

spec fn used_of(cells: [CellInUse]) -> [UsedCell] { cells.map(cell => cell.used) }

spec fn Chart.weight_of(self, point: Point, position: [Size]) -> Ratio {
  heading = position.last() else return whole(1)
  axis = @entered.axes.get(position.size - 1) else return whole(0)
  value = point.get(axis.input.name) else return whole(0)
  @weight_of(point, position[..position.size - 1]).times(axis.weight_of(heading, value))
}

spec fn before_notes(reading: Reading) -> Figure {
  reading.notes.first()?.before else reading.figure
}

spec fn is_between_cells(figure: Figure, cells: [UsedCell]) -> Bool {
  (every limit: Figure {
    if (every cell in cells { not limit.is_below(cell.figure) }) { not limit.is_below(figure) }
  })
    and every limit: Figure {
      if (every cell in cells { not cell.figure.is_below(limit) }) { not figure.is_below(limit) }
    }
}

spec fn weighted_total(cells: [UsedCell]) -> Ratio {
  last = cells.last() else return whole(0)
  weighted_total(cells[..cells.size - 1]).plus(exact(last.figure).times(exact(last.weight)))
}

spec fn is_stop_for(point: Point, axis: Axis, stop: Stop) -> Bool {
  point.get(axis.input.name) is some(value)
    and axis.reaches(value)
    and (every heading: Size { stop.draws_on(heading) == axis.may_use(heading, value) })
    and (every heading: Size {
      if axis.is_on(heading, value) { stop == :on(heading) }
    })
    and axis.weighs_as(stop, value)
}

spec fn Chart.is_on_headings(self, point: Point, position: [Size]) -> Bool {
  position.size == @entered.axes.size and every at, axis in @entered.axes {
    point.get(axis.input.name) is some(value) and axis.is_on(position[at], value)
  }
}

spec fn Chart.may_use(self, point: Point, position: [Size]) -> Bool {
  position.size == @entered.axes.size and every at, axis in @entered.axes {
    point.get(axis.input.name) is some(value) and axis.may_use(position[at], value)
  }
}

// Each name is the chart's, is given once, and has a value that it can have.
spec fn Chart.is_well_given(self, pairs: [(Text, Text)]) -> Bool {
  every at, pair in pairs {
    @entered.inputs.get(pair.0) is some(input)
      and input.value_of(pair.1) is not none
      and every earlier in 0..at { pairs[earlier].0 != pair.0 }
  }
}

spec fn Chart.is_given_by(self, point: Point, pairs: [(Text, Text)]) -> Bool {
  (every name, _ in point {
    any pair in pairs { pair.0 == name }
  })
    and every pair in pairs {
      @entered.inputs.get(pair.0) is some(input)
        and point.get(pair.0) is some(value)
        and input.value_of(pair.1) == value
    }
}

spec fn Chart.has_answer(self, point: Point) -> Bool {
  @accepts(point)
    and (every position: Position {
      if @may_use(point, position) { @can_use(point, position) }
    })
    and (every note in @entered.general_notes { note.lets_through(point) })
    and @is_permitted_when_snapped(point)
    and @is_safe_to_extrapolate(point)
}

spec fn Chart.accepts(self, point: Point) -> Bool {
  every axis in @entered.axes {
    point.get(axis.input.name) is some(value) and axis.accepts(value)
  }
}

spec fn Chart.can_use(self, point: Point, position: Position) -> Bool {
  @entered.cells.get(position) is some(cell)
    and cell.content is :printed(_)
    and (every note in @entered.notes_marked_on(cell, position) { note.lets_through(point) })
    and @is_permitted_at_cell(point, position)
}

// The refusal names something that really is in this point's way.
spec fn Chart.explains(self, refusal: Refusal, point: Point) -> Bool {
  @is_stopped_by_axis(refusal, point)
    or (any position: Position {
      @may_use(point, position) and @is_stopped_by_cell(refusal, point, position)
    })
    or (any note in @entered.general_notes { note.explains(refusal, point, []) })
    or @is_forbidden_when_snapped(refusal, point)
    or @is_stopped_extrapolating(refusal, point)
}

spec fn Chart.is_stopped_by_axis(self, refusal: Refusal, point: Point) -> Bool {
  any axis in @entered.axes {
    if point.get(axis.input.name) is some(value) {
      axis.explains(refusal, value)
    } else {
      refusal == :missing_axis(axis.input.name)
    }
  }
}

spec fn Chart.is_stopped_by_cell(self, refusal: Refusal, point: Point, position: Position) -> Bool {
  cell = @entered.cells.get(position) else return false
  if not @entered.is_inside(position) { return false }
  headings = @entered.name_of(position)
  notes = @entered.notes_marked_on(cell, position)
  match cell.content {
    :blank(reason) => refusal is :blank(named, why) and named == headings and why == reason
    :printed(_) => (any note in notes { note.explains(refusal, point, headings) })
      or @is_forbidden_at_cell(refusal, point, position)
  }
}

spec fn Chart.are_marked_at(self, notes: [Frozen<Note>], position: Position) -> Bool {
  @entered.cells.get(position) is some(cell) and notes == @entered.notes_marked_on(cell, position)
}

spec fn Chart.has_own_notes(self, cell: CellInUse) -> Bool {
  @entered.cells.get(cell.used.position) is some(entered)
    and @entered.are_found_on(cell.note_indexes, entered, cell.used.position)
}

// These are just the cells that the point needs.
spec fn Chart.are_cells_for(self, point: Point, cells: [CellInUse]) -> Bool {
  cells.size >= 1
    and (every cell in cells {
      @may_use(point, cell.used.position)
        and @entered.is_inside(cell.used.position)
        and cell.used.headings == @entered.name_of(cell.used.position)
        and @has_own_notes(cell)
    })
    and every position: Position {
      if @may_use(point, position) {
        any cell in cells { cell.used.position == position }
      }
    }
}

// The figure that's printed at a position, if the point rules out every note that could change it.
spec fn Chart.plain_figure(self, point: Point, position: Position) -> Figure? {
  cell = try @entered.cells.get(position)
  :printed(figure) = cell.content else return none
  is_plain = are_ruled_out(@entered.notes_marked_on(cell, position), point)
    and are_ruled_out(@entered.general_notes, point)
  if is_plain { figure } else { none }
}

spec fn are_ruled_out(notes: [Frozen<Note>], point: Point) -> Bool {
  every note in notes { note.trigger.is_ruled_out(point) }
}

spec fn Chart.is_true_account(self, point: Point, used: UsedCell) -> Bool {
  @entered.cells.get(used.position) is some(cell)
    and cell.content is :printed(figure)
    and @entered.is_inside(used.position)
    and used.headings == @entered.name_of(used.position)
    and used.merged == cell.merged
    and used.printed == figure
    and is_noted(
      point,
      @entered.notes_marked_on(cell, used.position),
      figure,
      used.notes,
      used.figure,
    )
}

// No note forbids the figure or is left in doubt, and those that apply lead from `start` to `end`.
spec fn is_noted(
  point: Point,
  notes: [Frozen<Note>],
  start: Figure,
  used: [UsedNote],
  end: Figure,
) -> Bool {
  (every note in notes { note.lets_through(point) })
    and is_working(used, applying(notes, point), point, start, end)
}
