// The named values that make up a point.
import ./figure { Figure }
import ./problems { Mistake }

pub type Point = Map<Text, Figure>

// A value that's either a number or one of some labels. A label stands for its place in the list,
// so the rest of the package only deals with numbers.
pub type Input { pub readonly name: Text, internal readonly labels: Map<Text, Size> }
  claim @labels.values() == range_list(0, @labels.size)

pub fn Input.number(name: Str) -> Input { Input { name, labels: Map() } }

pub fn Input.choice(name: Str, labels: [Str]) -> Input fails Mistake {
  if labels.is_empty() { fail :no_choices(name) }
  var places = Map<Text, Size>()
  for place, label in labels {
    invariant places.size == place and places.values() == range_list(0, place)

    if places.has(label) { fail :repeated_label(name, label) }
    places[label] = place
  }

  Input { name, labels: places }
}

internal fn Input.is_number(self) -> Bool { @labels.is_empty() }

// Returns none if the text isn't a value of this input.
internal fn Input.value_of(self, text: Str) -> Figure? {
  claim if result is some(value) { @can_be(value) }

  if @is_number() { Figure.read(text) } else { Figure.of(try @labels.get(text)) }
}

internal spec fn Input.can_be(self, value: Figure) -> Bool {
  @labels.is_empty() or any place in 0..@labels.size { value.is_ratio(place, 1) }
}

// Each value is one that its axis or fact can have, whatever the chart's headings.
pub spec fn is_possible(point: Point, inputs: Map<Text, Input>) -> Bool {
  every name, value in point { inputs.get(name) is some(input) and input.can_be(value) }
}
