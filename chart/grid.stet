// The cells of a chart, and which of them a reading draws on.
part proofs/grid

import ./axis { Stop }
import ./figure { Figure }
import ./ratio { Ratio, equals_chain, exact, splitting_keeps_sum, sum_of, whole }

// A heading on each axis, counted from the lowest.
pub type Position = List<Size>

pub type Content = printed(Figure) | blank(reason: Text)

// Some neighboring headings of one axis. `through` includes both of its ends, in either order.
pub type Span = at(Text) | through(Text, Text) | all

// The positions of a merged cell all share one Cell, which is known by the `first` of them.
pub data Cell { content: Content, first: Position, merged: List<Span>? = none }

pub data Corner { position: Position, weight: Figure }

// Returns the positions around a point, and the share that each has in its figure. An axis that
// stops on a heading adds no neighbor, so a blank beside that heading isn't touched.
pub fn corners_around(stops: [Stop]) -> List<Corner> {
  claim result.size >= 1
  claim every corner in result { is_around(corner.position, stops) }
  claim every position: Position {
    if is_around(position, stops) {
      any corner in result { corner.position == position }
    }
  }

  claim are_distinct(result)
  claim total_weight(result).equals(whole(1))
  claim every corner in result {
    exact(corner.weight).equals(weight_among(stops, corner.position))
  }

  claim if are_on_headings(stops) { result.size == 1 and result[0].weight.is_ratio(1, 1) }

  var corners: List<Corner> = [Corner { position: [], weight: Figure.of(1) }]
  for at, stop in stops {
    invariant every corner in corners { is_around(corner.position, stops[..at]) }
    invariant every position: Position {
      if is_around(position, stops[..at]) {
        any corner in corners { corner.position == position }
      }
    }

    invariant are_distinct(corners)
    invariant total_weight(corners).equals(whole(1))
    invariant every corner in corners {
      exact(corner.weight).equals(weight_among(stops, corner.position))
    }

    prove every position: Position {
      if is_around(position, stops[..at + 1]) {
        is_around(position[..at], stops[..at]) and position == position[..at] + [position[at]]
      }
    }

    spec starts = corners
    corners = all_extended(corners, stop)
    proof equals_chain(total_weight(corners), total_weight(starts), whole(1))
    prove every corner in corners {
      exact(corner.weight).equals(weight_among(stops, corner.position))
    } by {
      if starts.first_where(start => corner.extends(start, stop)) is some(start) {
        keeps_weight(stops, start, corner)
      }
    }
  }

  corners
}

fn all_extended(corners: [Corner], stop: Stop) -> List<Corner> {
  claim every corner in result {
    any start in corners { corner.extends(start, stop) }
  }

  claim every start in corners {
    every heading: Size {
      if stop.draws_on(heading) {
        any corner in result { corner.position == start.position + [heading] }
      }
    }
  }

  claim if are_distinct(corners) { are_distinct(result) }
  claim total_weight(result).equals(total_weight(corners))

  var extended = List<Corner>()
  for at, corner in corners {
    invariant are_extended(corners[..at], extended, stop)

    extended.append(corner.extended(stop))
  }

  prove if stop is :on(_) { weights_of(extended) == weights_of(corners) }
  prove if stop is :between(_, _) { total_weight(extended).equals(total_weight(corners)) } by {
    splitting_keeps_sum(weights_of(corners), weights_of(extended))
  }

  extended
}

fn Corner.extended(self, stop: Stop) -> List<Corner> {
  claim are_extended([self], result, stop)

  match stop {
    :on(heading) => [Corner { position: @position + [heading], weight: @weight }]
    :between(lower, share) => {
      upper_weight = @weight.mul(share)
      lower_weight = @weight.sub(upper_weight)
      proof is_the_rest(exact(@weight), exact(share), exact(upper_weight), exact(lower_weight))
      [
        Corner { position: @position + [lower], weight: lower_weight },
        Corner { position: @position + [lower + 1], weight: upper_weight },
      ]
    }
  }
}

pub spec fn is_around(position: [Size], stops: [Stop]) -> Bool {
  position.size == stops.size and every at, stop in stops { stop.draws_on(position[at]) }
}

pub spec fn are_on_headings(stops: [Stop]) -> Bool {
  every stop in stops { stop is :on(_) }
}

pub spec fn Content.is_entered_as(self, printed: Str) -> Bool {
  match self {
    :printed(number) => Figure.read(printed) == number
    :blank(reason) => reason == "" and printed.trim() is "-" | "–" | "—"
  }
}

spec fn are_distinct(corners: [Corner]) -> Bool {
  every j in 0..corners.size {
    every i in 0..j { corners[i].position != corners[j].position }
  }
}

// The product of each heading's weight at its own stop.
pub spec fn weight_among(stops: [Stop], position: [Size]) -> Ratio {
  heading = position.last() else return whole(1)
  stop = stops.get(position.size - 1) else return whole(0)
  weight_among(stops, position[..position.size - 1]).times(stop.weight_of(heading))
}

pub spec fn weights_of(corners: [Corner]) -> [Figure] { corners.map(corner => corner.weight) }
spec fn total_weight(corners: [Corner]) -> Ratio { sum_of(weights_of(corners)) }

// Each start has become one corner, or two in a row that share its weight.
spec fn are_extended(starts: [Corner], corners: [Corner], stop: Stop) -> Bool {
  match stop {
    :on(_) => corners.size == starts.size and every at, corner in corners {
      corner.extends(starts[at], stop) and corner.weight == starts[at].weight
    }
    :between(lower, _) => corners.size == 2 * starts.size
      and (every at, corner in corners {
        corner.extends(starts[at / 2], stop) and corner.position.last() == lower + at % 2
      })
      and every at, start in starts {
        exact(corners[2 * at].weight)
          .plus(exact(corners[2 * at + 1].weight))
          .equals(exact(start.weight))
      }
  }
}

spec fn Corner.extends(self, start: Corner, stop: Stop) -> Bool {
  @position.last() is some(heading)
    and stop.draws_on(heading)
    and @position == start.position + [heading]
    and exact(@weight).equals(exact(start.weight).times(stop.weight_of(heading)))
}
