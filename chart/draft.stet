// A chart while it's being entered. A call that fails leaves the draft as it was.
part draft/blocks, draft/cells, draft/gaps, proofs/draft

import ./axis { Axis }
import ./footnote { Footnote, Note }
import ./grid { Cell, Content, Position, Span }
import ./input { Input }
import ./problems { Mistake, entered_number }
import ./search { point_meeting }

// Where a footnote's mark is printed. A cell is named by a heading from each axis.
pub type Place = cell(headings: List<Text>) | heading(axis: Text, heading: Text)

// `cells` has the first position of each marked cell, and `headings` an axis and a heading on it.
pub data MarkedNote { note: Frozen<Note>, cells: Set<Position>, headings: Set<(Size, Size)> }

pub type Draft {
  internal readonly axes: List<Axis>,
  internal readonly inputs: Map<Text, Input>,
  internal readonly cells: Map<Position, Frozen<Cell>> = Map(),
  internal readonly marked_notes: List<MarkedNote> = [],
  internal readonly general_notes: List<Frozen<Note>> = [],
  marks: Set<Text> = Set(),
}
  claim @axes.size >= 1
  claim every j, axis in @axes {
    every i in 0..j { @axes[i].input.name != axis.input.name }
  }

  claim every index, marked in @marked_notes { marked.note.index == index }

  // Every note applies at some point.
  claim every marked in @marked_notes { marked.note.trigger.can_be_met(@inputs) }
  claim every note in @general_notes { note.trigger.can_be_met(@inputs) }

  // No call overwrites a cell, and one that fails changes nothing.
  claim every method {
    every position, cell in old @cells { @cells.get(position) == cell }
  }

  claim every method {
    if fails { identical(self, old self) }
  }

  claim every method except [footnote, general_note] {
    identical(self, Draft { ..old self, cells: @cells })
  }

// Cells are named by a heading from each axis, in the order that the axes have here. A fact is
// anything else that a footnote counts, or that its condition asks about.
pub fn Draft.new(axes: [Axis], facts: [Input] = []) -> Draft fails Mistake {
  claim if succeeds { identical(result, Draft { axes, inputs: result.inputs }) }
  claim if succeeds {
    (every axis in axes { result.inputs.get(axis.input.name) == axis.input })
      and every fact in facts { result.inputs.get(fact.name) == fact }
  }

  if axes.is_empty() { fail :no_axes }
  var inputs = Map<Text, Input>()
  declared = axes.map(axis => axis.input) + facts
  for at, input in declared {
    invariant every earlier in 0..at { inputs.get(declared[earlier].name) == declared[earlier] }

    if inputs.has(input.name) { fail :repeated_name(input.name) }
    inputs[input.name] = input
  }

  Draft { axes, inputs }
}

// Enters a note that's marked on some headings, or on cells that are already entered. It changes
// each of those cells once, before any interpolation. Any position of a merged cell marks all of
// it.
pub fn Draft.footnote(edit self, places: [Place], footnote: Footnote) fails Mistake {
  claim identical(self, Draft { ..old self, marked_notes: @marked_notes, marks: @marks })
  claim if succeeds {
    @marked_notes.last() is some(added)
      and identical(@marked_notes, old @marked_notes + [added])
      and added.note.is_entered_as(footnote, @inputs)
      and @is_marked_at(added, places)
  }

  claim if fails :never_applies(mark) { mark == footnote.mark and @is_impossible(footnote) }

  if places.is_empty() { fail :marks_nothing(footnote.mark) }
  var marked = MarkedNote {
    note: @checked_note(footnote, @marked_notes.size),
    cells: Set(),
    headings: Set(),
  }

  for done, place in places {
    invariant marked.note.is_entered_as(footnote, @inputs)
    invariant marked.note.index == @marked_notes.size
    invariant every first: Position {
      marked.cells.has(first) == any i in 0..done { @names_cell(places[i], first) }
    }

    invariant every mark: (Size, Size) {
      marked.headings.has(mark) == any i in 0..done { @names_heading(places[i], mark.0, mark.1) }
    }

    match place {
      :cell(headings) => {
        cell = @cells.get(position_on(@axes, headings)) else fail :left_out(headings)

        // The note could never apply, though its author expects that it will.
        if cell.content is :blank(_) { fail :marks_blank(footnote.mark, headings) }
        prove every first: Position { @names_cell(place, first) == (first == cell.first) }
        marked.cells.add(cell.first)
      }
      :heading(name, heading) => {
        at = @axes.find_where(axis => axis.input.name == name) else fail :not_an_axis(name)
        marked.headings.add((at, @axes[at].find_heading(heading)))
      }
    }
  }

  @check_can_apply(marked.note)
  @marked_notes.push(marked)
  @marks.add(footnote.mark)
}

// Enters a note on the whole chart. It changes the figure after any interpolation.
pub fn Draft.general_note(edit self, footnote: Footnote) fails Mistake {
  claim identical(self, Draft { ..old self, general_notes: @general_notes, marks: @marks })
  claim if succeeds {
    @general_notes.last() is some(note)
      and @general_notes == old @general_notes + [note]
      and note.is_entered_as(footnote, @inputs)
  }

  claim if fails :never_applies(mark) { mark == footnote.mark and @is_impossible(footnote) }

  note = @checked_note(footnote, @general_notes.size)
  @check_can_apply(note)
  @general_notes.push(note)
  @marks.add(footnote.mark)
}

// A mark can't be used again, since a note that was entered twice would apply twice.
fn Draft.checked_note(self, footnote: Footnote, index: Size) -> Frozen<Note> fails Mistake {
  if @marks.has(footnote.mark) { fail :repeated_mark(footnote.mark) }
  Frozen.of(Note(footnote, index, @inputs))
}

// This is checked last, since any other mistake says more about what was miscopied.
fn Draft.check_can_apply(self, note: Note) fails Mistake {
  proved require note.trigger.fits(@inputs)

  if point_meeting(note.trigger, @inputs) is none { fail :never_applies(note.mark) }
}

fn position_on(axes: [Axis], headings: [Str]) -> Position fails Mistake {
  claim if fails mistake {
    mistake is :wrong_heading_count(_, _) | :unknown_heading(_, _)
  }

  claim if succeeds {
    every other: Position { are_named(axes, other, headings) == (other == result) }
  }

  if headings.size != axes.size { fail :wrong_heading_count(axes.size, headings.size) }
  var position = Position()
  for at, axis in axes {
    invariant position.size == at
    invariant every i in 0..at {
      every heading: Size {
        axes[i].names(headings[i], heading) == (heading == position[i])
      }
    }

    position.push(axis.find_heading(headings[at]))
  }

  position
}

internal fn Draft.notes_on(self, cell: Cell, position: Position) -> List<Frozen<Note>> {
  claim result == @notes_marked_on(cell, position)

  @marked_notes.filter_map(marked => if marked.covers(cell, position) { marked.note } else { none })
}

internal fn MarkedNote.covers(self, cell: Cell, position: Position) -> Bool {
  claim result == @is_on(cell, position)

  if @cells.has(cell.first) { return true }

  // A note may be on thousands of headings. But going through a few is quicker than a lookup for
  // each axis.
  if @headings.size <= 8 * position.size {
    return @headings.any(((axis, heading)) => position.get(axis) == heading)
  }

  for axis, heading in position {
    if @headings.has((axis, heading)) { return true }
  }

  false
}

internal fn Draft.headings_at(self, position: Position) -> List<Text> {
  proved require @is_inside(position)
  claim result == @name_of(position)

  List.filled_by(@axes.size, at => @axes[at].headings[position[at]])
}

internal spec fn Draft.notes_marked_on(self, cell: Cell, position: [Size]) -> [Frozen<Note>] {
  @marked_notes.filter(marked => marked.is_on(cell, position)).map(marked => marked.note)
}

internal spec fn MarkedNote.is_on(self, cell: Cell, position: [Size]) -> Bool {
  @cells.has(cell.first) or any mark in @headings { position.get(mark.0) == mark.1 }
}

// The footnote is well entered, but no point meets its conditions.
spec fn Draft.is_impossible(self, footnote: Footnote) -> Bool {
  any note: Note {
    note.is_entered_as(footnote, @inputs) and not note.trigger.can_be_met(@inputs)
  }
}

// The note is on the cells and headings that the places name, and on no others.
spec fn Draft.is_marked_at(self, marked: MarkedNote, places: [Place]) -> Bool {
  (every first: Position {
    marked.cells.has(first) == any place in places { @names_cell(place, first) }
  })
    and every mark: (Size, Size) {
      marked.headings.has(mark) == any place in places { @names_heading(place, mark.0, mark.1) }
    }
}

spec fn Draft.names_cell(self, place: Place, first: Position) -> Bool {
  opaque

  :cell(headings) = place else return false
  any position, cell in @cells { are_named(@axes, position, headings) and cell.first == first }
}

spec fn Draft.names_heading(self, place: Place, at: Size, heading: Size) -> Bool {
  :heading(name, text) = place else return false
  @axes.find_where(axis => axis.input.name == name) == at and @axes[at].names(text, heading)
}

internal spec fn Draft.is_inside(self, position: [Size]) -> Bool {
  position.size == @axes.size and every at, axis in @axes { position[at] < axis.headings.size }
}

internal spec fn Draft.name_of(self, position: [Size]) -> [Text] {
  require @is_inside(position)

  range_list(0, @axes.size).map(at => @axes[at].headings[position[at]])
}

spec fn are_named(axes: [Axis], position: [Size], headings: [Str]) -> Bool {
  position.size == axes.size
    and headings.size == axes.size
    and every at, axis in axes { axis.names(headings[at], position[at]) }
}
