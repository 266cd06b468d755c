// A finished chart, and how it's read.
import ./axis { Stop }
import ./draft { Draft }
import ./figure { Figure }
import ./footnote { apply_notes }
import ./grid { Corner, corners_around }
import ./input { Point }
import ./problems { Mistake, Refusal }
import ./reading { Reading, UsedCell }

// A chart that has every one of its cells. It never changes.
pub type Chart { entered: Draft }

// Fails if a cell was left out, since a forgotten cell shouldn't pass for a blank.
pub fn Chart.new(take draft: Draft) -> Chart fails Mistake {
  if draft.first_gap() is some(position) { fail :left_out(draft.headings_at(position)) }
  Chart { entered: draft }
}

// Reads the chart at a point, which is pairs of a name and its value, in any order. An Int, a
// Decimal or another chart's Figure goes in exactly as "{value}".
pub fn Chart.read(self, point: [(Text, Text)]) -> Reading fails Refusal {
  @read_at(@parse_point(point))
}

fn Chart.parse_point(self, pairs: [(Text, Text)]) -> Point fails Refusal {
  var point = Point()
  for (name, text) in pairs {
    input = @entered.inputs.get(name) else fail :unknown_name(name)
    if point.has(name) { fail :given_twice(name) }
    point[name] = input.value_of(text) else fail :unknown_value(name, text)
  }

  point
}

fn Chart.read_at(self, point: Point) -> Reading fails Refusal {
  var cells = List<UsedCell>(), total = Figure.of(0)
  for corner in corners_around(@stops_at(point)) {
    cell = @use_cell(corner, point)
    total = total.add(cell.figure.mul(cell.weight))
    cells.push(cell)
  }

  (figure, notes) = apply_notes(@entered.general_notes, total, point, [])
  Reading { figure, cells, notes }
}

fn Chart.stops_at(self, point: Point) -> List<Stop> fails Refusal {
  var stops = List<Stop>()
  for axis in @entered.axes {
    value = point.get(axis.input.name) else fail :missing_axis(axis.input.name)
    stops.push(axis.locate(value))
  }

  stops
}

fn Chart.use_cell(self, corner: Corner, point: Point) -> UsedCell fails Refusal {
  cell = @entered.cells.get(corner.position) else panic("a chart has a cell at every position")
  headings = @entered.headings_at(corner.position)
  printed = match cell.content {
    :blank(reason) => fail :blank(headings, reason)
    :printed(number) => number
  }

  (figure, notes) = apply_notes(@entered.notes_on(cell, corner.position), printed, point, headings)
  UsedCell { headings, merged: cell.merged, printed, notes, figure, weight: corner.weight }
}
