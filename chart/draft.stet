// A chart while it's being entered. A call that fails leaves the draft as it was.
part draft/blocks, draft/cells, draft/gaps, draft/marks, draft/notes, proofs/draft

import ./axis { Axis }
import ./footnote { Footnote, Note }
import ./grid { Cell, Content, Position, Span }
import ./input { Input }
import ./problems { Mistake, entered_number }
import ./search { point_meeting }

pub type Draft {
  internal readonly axes: List<Axis>,
  internal readonly inputs: Map<Text, Input>,
  internal readonly cells: Map<Position, Frozen<Cell>> = Map(),
  internal readonly marked_notes: List<MarkedNote> = [],
  internal readonly general_notes: List<Frozen<Note>> = [],
  marks: Set<Text> = Set(),
}
  claim @axes.size >= 1
  claim every j, axis in @axes {
    every i in 0..j { @axes[i].input.name != axis.input.name }
  }

  // Every note applies at some point.
  claim every marked in @marked_notes { marked.note.trigger.can_be_met(@inputs) }
  claim every note in @general_notes { note.trigger.can_be_met(@inputs) }

  // No call overwrites a cell, and one that fails changes nothing.
  claim every method {
    every position, cell in old @cells { @cells.get(position) == cell }
  }

  claim every method {
    if fails { identical(self, old self) }
  }

  claim every method except [footnote, general_note] {
    identical(self, Draft { ..old self, cells: @cells })
  }

// Cells are named by a heading from each axis, in the order that the axes have here. A fact is
// anything else that a footnote counts, or that its condition asks about.
pub fn Draft.new(axes: [Axis], facts: [Input] = []) -> Draft fails Mistake {
  claim if succeeds { identical(result, Draft { axes, inputs: result.inputs }) }
  claim if succeeds {
    (every axis in axes { result.inputs.get(axis.input.name) == axis.input })
      and every fact in facts { result.inputs.get(fact.name) == fact }
  }

  if axes.is_empty() { fail :no_axes }
  var inputs = Map<Text, Input>()
  declared = axes.map(axis => axis.input) + facts
  for at, input in declared {
    invariant every earlier in 0..at { inputs.get(declared[earlier].name) == declared[earlier] }

    if inputs.has(input.name) { fail :repeated_name(input.name) }
    inputs[input.name] = input
  }

  Draft { axes, inputs }
}

fn position_on(axes: [Axis], headings: [Str]) -> Position fails Mistake {
  claim if fails mistake {
    mistake is :wrong_heading_count(_, _) | :unknown_heading(_, _)
  }

  claim if succeeds {
    every other: Position { are_named(axes, other, headings) == (other == result) }
  }

  if headings.size != axes.size { fail :wrong_heading_count(axes.size, headings.size) }
  var position = Position()
  for at, axis in axes {
    invariant position.size == at
    invariant every i in 0..at {
      every heading: Size {
        axes[i].names(headings[i], heading) == (heading == position[i])
      }
    }

    position.push(axis.find_heading(headings[at]))
  }

  position
}

internal fn Draft.headings_at(self, position: Position) -> List<Text> {
  proved require @is_inside(position)
  claim result == @name_of(position)

  List.filled_by(@axes.size, at => @axes[at].headings[position[at]])
}

internal spec fn Draft.is_inside(self, position: [Size]) -> Bool {
  position.size == @axes.size and every at, axis in @axes { position[at] < axis.headings.size }
}

internal spec fn Draft.name_of(self, position: [Size]) -> [Text] {
  require @is_inside(position)

  range_list(0, @axes.size).map(at => @axes[at].headings[position[at]])
}

spec fn are_named(axes: [Axis], position: [Size], headings: [Str]) -> Bool {
  position.size == axes.size
    and headings.size == axes.size
    and every at, axis in axes { axis.names(headings[at], position[at]) }
}
