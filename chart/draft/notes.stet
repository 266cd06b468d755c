// Entering notes, marked or general.
part of draft

// Where a footnote's mark is printed. A cell is named by a heading from each axis.
pub type Place = cell(headings: List<Text>) | heading(axis: Text, heading: Text)

// Enters a note that's marked on some headings, or on cells that are already entered. It changes
// each of those cells once, before any interpolation. Any position of a merged cell marks all of
// it.
pub fn Draft.footnote(edit self, places: [Place], footnote: Footnote) fails Mistake {
  claim identical(self, Draft { ..old self, marked_notes: @marked_notes, marks: @marks })
  claim if succeeds {
    @marked_notes.last() is some(added)
      and identical(@marked_notes, old @marked_notes + [added])
      and added.note.is_entered_as(footnote, @inputs)
      and @is_marked_at(added, places)
  }

  claim if fails :never_applies(mark) { mark == footnote.mark and @is_impossible(footnote) }

  if places.is_empty() { fail :marks_nothing(footnote.mark) }
  var marked = MarkedNote { note: @checked_note(footnote), cells: Set(), headings: Set() }
  for done, place in places {
    invariant marked.note.is_entered_as(footnote, @inputs)
    invariant every first: Position {
      marked.cells.has(first) == any i in 0..done { @names_cell(places[i], first) }
    }

    invariant every mark: (Size, Size) {
      marked.headings.has(mark) == any i in 0..done { @names_heading(places[i], mark.0, mark.1) }
    }

    match place {
      :cell(headings) => {
        cell = @cells.get(position_on(@axes, headings)) else fail :left_out(headings)

        // The note could never apply, though its author expects that it will.
        if cell.content is :blank(_) { fail :marks_blank(footnote.mark, headings) }
        prove every first: Position { @names_cell(place, first) == (first == cell.first) }
        marked.cells.add(cell.first)
      }
      :heading(name, heading) => {
        at = @axes.find_where(axis => axis.input.name == name) else fail :not_an_axis(name)
        marked.headings.add((at, @axes[at].find_heading(heading)))
      }
    }
  }

  @check_can_apply(marked.note)
  @marked_notes.push(marked)
  @marks.add(footnote.mark)
}

// Enters a note on the whole chart. It changes the figure after any interpolation.
pub fn Draft.general_note(edit self, footnote: Footnote) fails Mistake {
  claim identical(self, Draft { ..old self, general_notes: @general_notes, marks: @marks })
  claim if succeeds {
    @general_notes.last() is some(note)
      and @general_notes == old @general_notes + [note]
      and note.is_entered_as(footnote, @inputs)
  }

  claim if fails :never_applies(mark) { mark == footnote.mark and @is_impossible(footnote) }

  note = @checked_note(footnote)
  @check_can_apply(note)
  @general_notes.push(note)
  @marks.add(footnote.mark)
}

// A mark can't be used again, since a note that was entered twice would apply twice.
fn Draft.checked_note(self, footnote: Footnote) -> Frozen<Note> fails Mistake {
  if @marks.has(footnote.mark) { fail :repeated_mark(footnote.mark) }
  Frozen.of(Note(footnote, @inputs))
}

// This is checked last, since any other mistake says more about what was miscopied.
fn Draft.check_can_apply(self, note: Note) fails Mistake {
  proved require note.trigger.fits(@inputs)

  if point_meeting(note.trigger, @inputs) is none { fail :never_applies(note.mark) }
}

// The footnote is well entered, but no point meets its conditions.
spec fn Draft.is_impossible(self, footnote: Footnote) -> Bool {
  any note: Note {
    note.is_entered_as(footnote, @inputs) and not note.trigger.can_be_met(@inputs)
  }
}

// The note is on the cells and headings that the places name, and on no others.
spec fn Draft.is_marked_at(self, marked: MarkedNote, places: [Place]) -> Bool {
  (every first: Position {
    marked.cells.has(first) == any place in places { @names_cell(place, first) }
  })
    and every mark: (Size, Size) {
      marked.headings.has(mark) == any place in places { @names_heading(place, mark.0, mark.1) }
    }
}

spec fn Draft.names_cell(self, place: Place, first: Position) -> Bool {
  opaque

  :cell(headings) = place else return false
  any position, cell in @cells { are_named(@axes, position, headings) and cell.first == first }
}

spec fn Draft.names_heading(self, place: Place, at: Size, heading: Size) -> Bool {
  :heading(name, text) = place else return false
  @axes.find_where(axis => axis.input.name == name) == at and @axes[at].names(text, heading)
}
