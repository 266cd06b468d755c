// The named values that make up a point.
import ./figure { Figure }
import ./problems { Mistake }

pub type Point = Map<Text, Figure>

// A value that's either a number or one of some labels. A label stands for its place in the list,
// so the rest of the package only deals with numbers.
pub type Input { pub readonly name: Text, labels: Map<Text, Size> }

pub fn Input.number(name: Str) -> Input { Input { name, labels: Map() } }

pub fn Input.choice(name: Str, labels: [Str]) -> Input fails Mistake {
  if labels.is_empty() { fail :no_choices(name) }
  var places = Map<Text, Size>()
  for place, label in labels {
    if places.has(label) { fail :repeated_label(name, label) }
    places[label] = place
  }

  Input { name, labels: places }
}

internal fn Input.is_number(self) -> Bool { @labels.is_empty() }

// Returns none if the text isn't a value of this input.
internal fn Input.value_of(self, text: Str) -> Figure? {
  if @is_number() { Figure.read(text) } else { Figure.of(try @labels.get(text)) }
}

internal spec fn Input.can_be(self, value: Figure) -> Bool {
  @labels.is_empty() or (value.bottom() == 1 and any _, place in @labels { value.top() == place })
}

// Each value is one that its axis or fact can have, whatever the chart's headings.
pub spec fn is_possible(point: Point, inputs: Map<Text, Input>) -> Bool {
  every name, value in point { inputs.get(name) is some(input) and input.can_be(value) }
}
