// Entering cells, one at a time or by the row.
part of draft

// Enters one cell, which is a number, or a dash for a blank.
pub fn Draft.cell(edit self, headings: [Str], printed: Str) fails Mistake {
  claim every position: Position {
    if succeeds and are_named(@axes, position, headings) {
      not (old @cells).has(position) and @has_own_cell(position, printed)
    } else {
      @cells.get(position) == (old @cells).get(position)
    }
  }

  @fill([position_on(@axes, headings)], content_of(printed))
}

// Enters the cells along the last axis, in the order that its headings were given. `headings` has
// one for each other axis. A "_" leaves its cell for another call.
pub fn Draft.row(edit self, headings: [Str], printed: [Str]) fails Mistake {
  claim every position: Position {
    if succeeds and @text_in_row(position, headings, printed) is some(text) {
      not (old @cells).has(position) and @has_own_cell(position, text)
    } else {
      @cells.get(position) == (old @cells).get(position)
    }
  }

  start = position_on(@axes[..@axes.size - 1], headings)
  across = @axes[@axes.size - 1]
  if printed.size != across.headings.size {
    fail :wrong_cell_count(across.headings.size, printed.size)
  }

  var entries = List<(Position, Cell)>()
  for column, text in printed {
    invariant every entry in entries { @is_row_entry(entry.0, entry.1, headings, printed) }
    invariant every other: Position {
      if @text_in_row(other, headings, printed) is not none
          and across.column_of(other[@axes.size - 1]) < column {
        any entry in entries { entry.0 == other }
      }
    }

    if text.trim() == "_" { continue }
    position = start + [across.heading_in_column(column)]
    prove position[..@axes.size - 1] == start and @is_inside(position)
    prove @text_in_row(position, headings, printed) == text
    prove every other: Position {
      if @text_in_row(other, headings, printed) is not none
          and across.column_of(other[@axes.size - 1]) == column {
        other[..@axes.size - 1] == start and other == position
      }
    }

    @check_vacant(position)
    entries.push((position, Cell { content: content_of(text), first: position }))
  }

  spec checked = entries
  for at, (position, cell) in take entries {
    invariant identical(self, Draft { ..old self, cells: @cells })
    invariant every entry in checked[..at] { @cells.has(entry.0) }
    invariant every other: Position {
      @cells.get(other) == (old @cells).get(other)
        or (@cells.get(other) is some(added)
          and (old self).is_row_entry(other, added, headings, printed))
    }

    @cells[position] = Frozen.of(cell)
  }
}

fn Draft.fill(
  edit self,
  positions: [Position],
  take content: Content,
  take merged: List<Span>? = none,
) fails Mistake {
  proved require positions.size >= 1, every position in positions { @is_inside(position) }
  claim succeeds == every position in positions { not (old @cells).has(position) }
  claim every position: Position {
    if succeeds and positions.has(position) {
      @cells.get(position) is some(cell) and cell == Cell { content, first: positions[0], merged }
    } else {
      @cells.get(position) == (old @cells).get(position)
    }
  }

  for position in positions { @check_vacant(position) }
  cell = Frozen.of(Cell { content, first: positions[0], merged })
  for at, position in positions {
    invariant every other: Position {
      @cells.get(other) == if positions[..at].has(other) { cell } else { (old @cells).get(other) }
    }

    @cells[position] = cell
  }
}

fn Draft.check_vacant(self, position: Position) fails Mistake {
  proved require @is_inside(position)

  if @cells.has(position) { fail :entered_twice(@headings_at(position)) }
}

// An empty text isn't a blank, since it's as likely to be a cell that got lost.
fn content_of(printed: Str) -> Content fails Mistake {
  if printed.trim() is "-" | "–" | "—" { :blank("") } else { :printed(entered_number(printed)) }
}

spec fn Draft.has_own_cell(self, position: Position, printed: Str) -> Bool {
  @cells.get(position) is some(cell)
    and cell.content.is_entered_as(printed)
    and cell.merged is none
    and cell.first == position
}

// What a row has for a position, unless that's in another row or is left for another call.
spec fn Draft.text_in_row(self, position: [Size], headings: [Str], printed: [Str]) -> Str? {
  last = @axes.size - 1
  if last < 0 or not @is_inside(position) { return none }
  if not are_named(@axes[..last], position[..last], headings) { return none }
  text = try printed.get(@axes[last].column_of(position[last]))
  if text.trim() == "_" { none } else { text }
}

spec fn Draft.is_row_entry(
  self,
  position: Position,
  cell: Cell,
  headings: [Str],
  printed: [Str],
) -> Bool {
  not @cells.has(position)
    and @text_in_row(position, headings, printed) is some(text)
    and cell.content.is_entered_as(text)
    and cell.merged is none
    and cell.first == position
}
