// Entering a block of cells, which is merged or blank.
part of draft

// Enters one cell that covers a block of headings, with a span for each axis.
pub fn Draft.merge(edit self, block: [Span], printed: Str) fails Mistake {
  claim every position: Position {
    if succeeds and is_in_block(@axes, position, block) {
      not (old @cells).has(position)
        and @cells.get(position) is some(cell)
        and cell.content.is_entered_as(printed)
        and cell.merged == block
        and @is_merged_over(block, cell)
    } else {
      @cells.get(position) == (old @cells).get(position)
    }
  }

  @fill(@positions_in(block), content_of(printed), block)
}

// Enters a block of forbidden cells. A refusal gives the reason.
pub fn Draft.blank(edit self, block: [Span], reason: Str) fails Mistake {
  claim every position: Position {
    if succeeds and is_in_block(@axes, position, block) {
      not (old @cells).has(position) and @cells.get(position)?.content == :blank(reason)
    } else {
      @cells.get(position) == (old @cells).get(position)
    }
  }

  @fill(@positions_in(block), :blank(reason))
}

fn Draft.positions_in(self, block: [Span]) -> List<Position> fails Mistake {
  claim if succeeds { result.size >= 1 }
  claim if succeeds {
    every position: Position { result.has(position) == is_in_block(@axes, position, block) }
  }

  if block.size != @axes.size { fail :wrong_heading_count(@axes.size, block.size) }
  var positions: List<Position> = [Position()]
  for at, axis in @axes {
    invariant every position: Position {
      positions.has(position) == is_in_block(@axes[..at], position, block[..at])
    }

    (first, last) = ends_of(block[at], axis)
    positions = with_each_heading(positions, first, last)
  }

  positions
}

fn with_each_heading(starts: [Position], first: Size, last: Size) -> List<Position> {
  proved require first <= last
  claim every position: Position {
    result.has(position)
      == (position.last() is some(heading)
        and first <= heading <= last
        and starts.has(position[..position.size - 1]))
  }

  starts.flat_map(start => List.filled_by(last - first + 1, n => start + [first + n]))
}

fn ends_of(span: Span, axis: Axis) -> (Size, Size) fails Mistake {
  claim if succeeds {
    every heading: Size {
      (result.0 <= heading <= result.1) == spans(span, axis, heading)
    }
  }

  (one, other) = match span {
    :at(heading) => (axis.find_heading(heading), axis.find_heading(heading))
    :through(from, to) => (axis.find_heading(from), axis.find_heading(to))
    :all => (0, axis.headings.size - 1)
  }

  (min(one, other), max(one, other))
}

spec fn is_in_block(axes: [Axis], position: [Size], block: [Span]) -> Bool {
  position.size == axes.size
    and block.size == axes.size
    and every at, axis in axes { spans(block[at], axis, position[at]) }
}

spec fn spans(span: Span, axis: Axis, heading: Int) -> Bool {
  match span {
    :at(text) => axis.names(text, heading)
    :through(from, to) => axis.is_among(from, to, heading) or axis.is_among(to, from, heading)
    :all => 0 <= heading < axis.headings.size
  }
}

// The whole block shares the cell, which is known by a position of its own.
spec fn Draft.is_merged_over(self, block: [Span], cell: Cell) -> Bool {
  is_in_block(@axes, cell.first, block) and every position: Position {
    if is_in_block(@axes, position, block) { @cells.get(position) is some(other) and other == cell }
  }
}
