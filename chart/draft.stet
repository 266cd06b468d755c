// A chart while it's being entered. A call that fails leaves the draft as it was.
import ./axis { Axis }
import ./footnote { Footnote, Note }
import ./grid { Cell, Content, Position, Span }
import ./input { Input }
import ./problems { Mistake, entered_number }
import ./search { point_meeting }

// Where a footnote's mark is printed. A cell is named by a heading from each axis.
pub type Place = cell(headings: List<Text>) | heading(axis: Text, heading: Text)

// `cells` has the first position of each marked cell, and `headings` an axis and a heading on it.
pub data MarkedNote { note: Frozen<Note>, cells: Set<Position>, headings: Set<(Size, Size)> }

pub type Draft {
  internal readonly axes: List<Axis>,
  internal readonly inputs: Map<Text, Input>,
  internal readonly cells: Map<Position, Frozen<Cell>> = Map(),
  internal readonly marked_notes: List<MarkedNote> = [],
  internal readonly general_notes: List<Frozen<Note>> = [],
  marks: Set<Text> = Set(),
}
  claim @axes.size >= 1
  claim every j, axis in @axes {
    every i in 0..j { @axes[i].input.name != axis.input.name }
  }

  claim every index, marked in @marked_notes { marked.note.index == index }

  // Every note applies at some point.
  claim every marked in @marked_notes { marked.note.trigger.can_be_met(@inputs) }
  claim every note in @general_notes { note.trigger.can_be_met(@inputs) }

  // No call overwrites a cell, and one that fails changes nothing.
  claim every method {
    every position, cell in old @cells { @cells.get(position) == cell }
  }

  claim every method {
    if fails { identical(self, old self) }
  }

  claim every method except [footnote, general_note] {
    identical(self, Draft { ..old self, cells: @cells })
  }

// Cells are named by a heading from each axis, in the order that the axes have here. A fact is
// anything else that a footnote counts, or that its condition asks about.
pub fn Draft.new(axes: [Axis], facts: [Input] = []) -> Draft fails Mistake {
  claim if succeeds { identical(result, Draft { axes, inputs: result.inputs }) }
  claim if succeeds {
    (every axis in axes { result.inputs.get(axis.input.name) == axis.input })
      and every fact in facts { result.inputs.get(fact.name) == fact }
  }

  if axes.is_empty() { fail :no_axes }
  var inputs = Map<Text, Input>()
  declared = axes.map(axis => axis.input) + facts
  for at, input in declared {
    invariant every earlier in 0..at { inputs.get(declared[earlier].name) == declared[earlier] }

    if inputs.has(input.name) { fail :repeated_name(input.name) }
    inputs[input.name] = input
  }

  Draft { axes, inputs }
}

// Enters one cell, which is a number, or a dash for a blank.
pub fn Draft.cell(edit self, headings: [Str], printed: Str) fails Mistake {
  claim every position: Position {
    if succeeds and are_named(@axes, position, headings) {
      not (old @cells).has(position) and @has_own_cell(position, printed)
    } else {
      @cells.get(position) == (old @cells).get(position)
    }
  }

  @fill([position_on(@axes, headings)], content_of(printed))
}

// Enters the cells along the last axis, in the order that its headings were given. `headings` has
// one for each other axis. A "_" leaves its cell for another call.
pub fn Draft.row(edit self, headings: [Str], printed: [Str]) fails Mistake {
  claim every position: Position {
    if succeeds and @text_in_row(position, headings, printed) is some(text) {
      not (old @cells).has(position) and @has_own_cell(position, text)
    } else {
      @cells.get(position) == (old @cells).get(position)
    }
  }

  start = position_on(@axes[..@axes.size - 1], headings)
  across = @axes[@axes.size - 1]
  if printed.size != across.headings.size {
    fail :wrong_cell_count(across.headings.size, printed.size)
  }

  var entries = List<(Position, Cell)>()
  for column, text in printed {
    invariant every entry in entries { @is_row_entry(entry.0, entry.1, headings, printed) }
    invariant every other: Position {
      if @text_in_row(other, headings, printed) is not none
          and across.column_of(other[@axes.size - 1]) < column {
        any entry in entries { entry.0 == other }
      }
    }

    if text.trim() == "_" { continue }
    position = start + [across.heading_in_column(column)]
    prove position[..@axes.size - 1] == start and @is_inside(position)
    prove @text_in_row(position, headings, printed) == text
    prove every other: Position {
      if @text_in_row(other, headings, printed) is not none
          and across.column_of(other[@axes.size - 1]) == column {
        other[..@axes.size - 1] == start and other == position
      }
    }

    @check_vacant(position)
    entries.push((position, Cell { content: content_of(text), first: position }))
  }

  spec checked = entries
  for at, (position, cell) in take entries {
    invariant identical(self, Draft { ..old self, cells: @cells })
    invariant every entry in checked[..at] { @cells.has(entry.0) }
    invariant every other: Position {
      @cells.get(other) == (old @cells).get(other)
        or (@cells.get(other) is some(added)
          and (old self).is_row_entry(other, added, headings, printed))
    }

    @cells[position] = Frozen.of(cell)
  }
}

// Enters one cell that covers a block of headings, with a span for each axis.
pub fn Draft.merge(edit self, block: [Span], printed: Str) fails Mistake {
  claim every position: Position {
    if succeeds and is_in_block(@axes, position, block) {
      not (old @cells).has(position)
        and @cells.get(position) is some(cell)
        and cell.content.is_entered_as(printed)
        and cell.merged == block
        and @is_merged_over(block, cell)
    } else {
      @cells.get(position) == (old @cells).get(position)
    }
  }

  @fill(@positions_in(block), content_of(printed), block)
}

// Enters a block of forbidden cells. A refusal gives the reason.
pub fn Draft.blank(edit self, block: [Span], reason: Str) fails Mistake {
  claim every position: Position {
    if succeeds and is_in_block(@axes, position, block) {
      not (old @cells).has(position) and @cells.get(position)?.content == :blank(reason)
    } else {
      @cells.get(position) == (old @cells).get(position)
    }
  }

  @fill(@positions_in(block), :blank(reason))
}

// Enters a note that's marked on some headings, or on cells that are already entered. It changes
// each of those cells once, before any interpolation. Any position of a merged cell marks all of
// it.
pub fn Draft.footnote(edit self, places: [Place], footnote: Footnote) fails Mistake {
  claim identical(self, Draft { ..old self, marked_notes: @marked_notes, marks: @marks })
  claim if succeeds {
    @marked_notes.last() is some(added)
      and identical(@marked_notes, old @marked_notes + [added])
      and added.note.is_entered_as(footnote, @inputs)
      and @is_marked_at(added, places)
  }

  claim if fails :never_applies(mark) { mark == footnote.mark and @is_impossible(footnote) }

  if places.is_empty() { fail :marks_nothing(footnote.mark) }
  var marked = MarkedNote {
    note: @checked_note(footnote, @marked_notes.size),
    cells: Set(),
    headings: Set(),
  }

  for done, place in places {
    invariant marked.note.is_entered_as(footnote, @inputs)
    invariant marked.note.index == @marked_notes.size
    invariant every first: Position {
      marked.cells.has(first) == any i in 0..done { @names_cell(places[i], first) }
    }

    invariant every mark: (Size, Size) {
      marked.headings.has(mark) == any i in 0..done { @names_heading(places[i], mark.0, mark.1) }
    }

    match place {
      :cell(headings) => {
        cell = @cells.get(position_on(@axes, headings)) else fail :left_out(headings)

        // The note could never apply, though its author expects that it will.
        if cell.content is :blank(_) { fail :marks_blank(footnote.mark, headings) }
        prove every first: Position { @names_cell(place, first) == (first == cell.first) }
        marked.cells.add(cell.first)
      }
      :heading(name, heading) => {
        at = @axes.find_where(axis => axis.input.name == name) else fail :not_an_axis(name)
        marked.headings.add((at, @axes[at].find_heading(heading)))
      }
    }
  }

  @check_can_apply(marked.note)
  @marked_notes.push(marked)
  @marks.add(footnote.mark)
}

// Enters a note on the whole chart. It changes the figure after any interpolation.
pub fn Draft.general_note(edit self, footnote: Footnote) fails Mistake {
  claim identical(self, Draft { ..old self, general_notes: @general_notes, marks: @marks })
  claim if succeeds {
    @general_notes.last() is some(note)
      and @general_notes == old @general_notes + [note]
      and note.is_entered_as(footnote, @inputs)
  }

  claim if fails :never_applies(mark) { mark == footnote.mark and @is_impossible(footnote) }

  note = @checked_note(footnote, @general_notes.size)
  @check_can_apply(note)
  @general_notes.push(note)
  @marks.add(footnote.mark)
}

// A mark can't be used again, since a note that was entered twice would apply twice.
fn Draft.checked_note(self, footnote: Footnote, index: Size) -> Frozen<Note> fails Mistake {
  if @marks.has(footnote.mark) { fail :repeated_mark(footnote.mark) }
  Frozen.of(Note(footnote, index, @inputs))
}

// This is checked last, since any other mistake says more about what was miscopied.
fn Draft.check_can_apply(self, note: Note) fails Mistake {
  proved require note.trigger.fits(@inputs)

  if point_meeting(note.trigger, @inputs) is none { fail :never_applies(note.mark) }
}

fn Draft.fill(
  edit self,
  positions: [Position],
  take content: Content,
  take merged: List<Span>? = none,
) fails Mistake {
  proved require positions.size >= 1, every position in positions { @is_inside(position) }
  claim succeeds == every position in positions { not (old @cells).has(position) }
  claim every position: Position {
    if succeeds and positions.has(position) {
      @cells.get(position) is some(cell) and cell == Cell { content, first: positions[0], merged }
    } else {
      @cells.get(position) == (old @cells).get(position)
    }
  }

  for position in positions { @check_vacant(position) }
  cell = Frozen.of(Cell { content, first: positions[0], merged })
  for at, position in positions {
    invariant every other: Position {
      @cells.get(other) == if positions[..at].has(other) { cell } else { (old @cells).get(other) }
    }

    @cells[position] = cell
  }
}

fn Draft.check_vacant(self, position: Position) fails Mistake {
  proved require @is_inside(position)

  if @cells.has(position) { fail :entered_twice(@headings_at(position)) }
}

// An empty text isn't a blank, since it's as likely to be a cell that got lost.
fn content_of(printed: Str) -> Content fails Mistake {
  if printed.trim() is "-" | "–" | "—" { :blank("") } else { :printed(entered_number(printed)) }
}

fn Draft.positions_in(self, block: [Span]) -> List<Position> fails Mistake {
  claim if succeeds { result.size >= 1 }
  claim if succeeds {
    every position: Position { result.has(position) == is_in_block(@axes, position, block) }
  }

  if block.size != @axes.size { fail :wrong_heading_count(@axes.size, block.size) }
  var positions: List<Position> = [Position()]
  for at, axis in @axes {
    invariant every position: Position {
      positions.has(position) == is_in_block(@axes[..at], position, block[..at])
    }

    (first, last) = ends_of(block[at], axis)
    positions = with_each_heading(positions, first, last)
  }

  positions
}

fn with_each_heading(starts: [Position], first: Size, last: Size) -> List<Position> {
  proved require first <= last
  claim every position: Position {
    result.has(position)
      == (position.last() is some(heading)
        and first <= heading <= last
        and starts.has(position[..position.size - 1]))
  }

  starts.flat_map(start => List.filled_by(last - first + 1, n => start + [first + n]))
}

fn ends_of(span: Span, axis: Axis) -> (Size, Size) fails Mistake {
  claim if succeeds {
    every heading: Size {
      (result.0 <= heading <= result.1) == spans(span, axis, heading)
    }
  }

  (one, other) = match span {
    :at(heading) => (axis.find_heading(heading), axis.find_heading(heading))
    :through(from, to) => (axis.find_heading(from), axis.find_heading(to))
    :all => (0, axis.headings.size - 1)
  }

  (min(one, other), max(one, other))
}

fn position_on(axes: [Axis], headings: [Str]) -> Position fails Mistake {
  claim if fails mistake {
    mistake is :wrong_heading_count(_, _) | :unknown_heading(_, _)
  }

  claim if succeeds {
    every other: Position { are_named(axes, other, headings) == (other == result) }
  }

  if headings.size != axes.size { fail :wrong_heading_count(axes.size, headings.size) }
  var position = Position()
  for at, axis in axes {
    invariant position.size == at
    invariant every i in 0..at {
      every heading: Size {
        axes[i].names(headings[i], heading) == (heading == position[i])
      }
    }

    position.push(axis.find_heading(headings[at]))
  }

  position
}

internal fn Draft.notes_on(self, cell: Cell, position: Position) -> List<Frozen<Note>> {
  claim result == @notes_marked_on(cell, position)

  @marked_notes.filter_map(marked => if marked.covers(cell, position) { marked.note } else { none })
}

internal fn MarkedNote.covers(self, cell: Cell, position: Position) -> Bool {
  claim result == @is_on(cell, position)

  if @cells.has(cell.first) { return true }

  // A note may be on thousands of headings. But going through a few is quicker than a lookup for
  // each axis.
  if @headings.size <= 8 * position.size {
    return @headings.any(((axis, heading)) => position.get(axis) == heading)
  }

  for axis, heading in position {
    if @headings.has((axis, heading)) { return true }
  }

  false
}

internal fn Draft.headings_at(self, position: Position) -> List<Text> {
  proved require @is_inside(position)
  claim result == @name_of(position)

  List.filled_by(@axes.size, at => @axes[at].headings[position[at]])
}

// Returns the first position that has no cell yet. It visits at most one more position than there
// are cells, however large the axes make the chart.
internal fn Draft.first_gap(self) -> Position? {
  claim if result is some(gap) { @is_inside(gap) and not @cells.has(gap) }
  claim if result is none { @is_complete() }

  var position: Position = List.filled(@axes.size, 0)
  for passed in 0..@cells.size {
    // The position stays in the chart, and all that it has passed are cells.
    invariant @is_inside(position)
    invariant @cells.keys().count(key => is_before(key, position)) >= passed
    invariant every other: Position {
      if @is_inside(other) and is_before(other, position) { @cells.has(other) }
    }

    if not @cells.has(position) { break }
    spec previous = position
    if not @advance(edit position) { return none }
    proof passes_one_more(@cells.keys(), previous, position)
  }

  position
}

// Counts up like an odometer, and returns false if it rolls over.
fn Draft.advance(self, edit position: Position) -> Bool {
  proved require @is_inside(position)
  claim @is_inside(position)
  claim if result { is_before(old position, position) }
  claim every other: Position {
    if @is_inside(other) and (not result or is_before(other, position)) {
      other == old position or is_before(other, old position)
    }
  }

  for at, axis in reverse @axes {
    invariant position.size == @axes.size
    invariant every i in 0..at { position[i] == (old position)[i] }
    invariant every i in at..@axes.size {
      position[i] == 0 and (old position)[i] == @axes[i].headings.size - 1
    }

    position[at] = (position[at] + 1) % axis.headings.size
    if position[at] > 0 { return true }
  }

  false
}

internal spec fn Draft.notes_marked_on(self, cell: Cell, position: [Size]) -> [Frozen<Note>] {
  @marked_notes.filter(marked => marked.is_on(cell, position)).map(marked => marked.note)
}

internal spec fn MarkedNote.is_on(self, cell: Cell, position: [Size]) -> Bool {
  @cells.has(cell.first) or any mark in @headings { position.get(mark.0) == mark.1 }
}

// The footnote is well entered, but no point meets its conditions.
spec fn Draft.is_impossible(self, footnote: Footnote) -> Bool {
  any note: Note {
    note.is_entered_as(footnote, @inputs) and not note.trigger.can_be_met(@inputs)
  }
}

// The note is on the cells and headings that the places name, and on no others.
spec fn Draft.is_marked_at(self, marked: MarkedNote, places: [Place]) -> Bool {
  (every first: Position {
    marked.cells.has(first) == any place in places { @names_cell(place, first) }
  })
    and every mark: (Size, Size) {
      marked.headings.has(mark) == any place in places { @names_heading(place, mark.0, mark.1) }
    }
}

spec fn Draft.names_cell(self, place: Place, first: Position) -> Bool {
  opaque

  :cell(headings) = place else return false
  any position, cell in @cells { are_named(@axes, position, headings) and cell.first == first }
}

spec fn Draft.names_heading(self, place: Place, at: Size, heading: Size) -> Bool {
  :heading(name, text) = place else return false
  @axes.find_where(axis => axis.input.name == name) == at and @axes[at].names(text, heading)
}

internal spec fn Draft.is_inside(self, position: [Size]) -> Bool {
  position.size == @axes.size and every at, axis in @axes { position[at] < axis.headings.size }
}

internal spec fn Draft.name_of(self, position: [Size]) -> [Text] {
  require @is_inside(position)

  range_list(0, @axes.size).map(at => @axes[at].headings[position[at]])
}

internal spec fn Draft.is_complete(self) -> Bool {
  every position: Position {
    if @is_inside(position) { @cells.has(position) }
  }
}

spec fn are_named(axes: [Axis], position: [Size], headings: [Str]) -> Bool {
  position.size == axes.size
    and headings.size == axes.size
    and every at, axis in axes { axis.names(headings[at], position[at]) }
}

spec fn is_in_block(axes: [Axis], position: [Size], block: [Span]) -> Bool {
  position.size == axes.size
    and block.size == axes.size
    and every at, axis in axes { spans(block[at], axis, position[at]) }
}

spec fn spans(span: Span, axis: Axis, heading: Int) -> Bool {
  match span {
    :at(text) => axis.names(text, heading)
    :through(from, to) => axis.is_among(from, to, heading) or axis.is_among(to, from, heading)
    :all => 0 <= heading < axis.headings.size
  }
}

// What a row has for a position, unless that's in another row or is left for another call.
spec fn Draft.text_in_row(self, position: [Size], headings: [Str], printed: [Str]) -> Str? {
  last = @axes.size - 1
  if last < 0 or not @is_inside(position) { return none }
  if not are_named(@axes[..last], position[..last], headings) { return none }
  text = try printed.get(@axes[last].column_of(position[last]))
  if text.trim() == "_" { none } else { text }
}

spec fn Draft.is_row_entry(
  self,
  position: Position,
  cell: Cell,
  headings: [Str],
  printed: [Str],
) -> Bool {
  not @cells.has(position)
    and @text_in_row(position, headings, printed) is some(text)
    and cell.content.is_entered_as(text)
    and cell.merged is none
    and cell.first == position
}

// The whole block shares the cell, which is known by a position of its own.
spec fn Draft.is_merged_over(self, block: [Span], cell: Cell) -> Bool {
  is_in_block(@axes, cell.first, block) and every position: Position {
    if is_in_block(@axes, position, block) { @cells.get(position) is some(other) and other == cell }
  }
}

spec fn Draft.has_own_cell(self, position: Position, printed: Str) -> Bool {
  @cells.get(position) is some(cell)
    and cell.content.is_entered_as(printed)
    and cell.merged is none
    and cell.first == position
}

// The order in which an odometer counts.
spec fn is_before(a: [Size], b: [Size]) -> Bool {
  a.size == b.size and any at in 0..a.size {
    a[at] < b[at] and every i in 0..at { a[i] == b[i] }
  }
}

// So the search can't pass more positions than there are cells.
proof fn passes_one_more(keys: [Position], previous: [Size], next: [Size]) {
  require keys.has(previous), is_before(previous, next)
  claim keys.count(key => is_before(key, next)) > keys.count(key => is_before(key, previous))
}
