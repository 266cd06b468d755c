// The values that a condition lists. There may be thousands, so they're sorted for a binary search.
import ./figure { Figure, are_in_order }

pub type Choices { internal readonly values: List<Figure> }
  claim never_falls(@values)

internal fn Choices.new(take values: List<Figure>) -> Choices {
  claim every value: Figure { result.values.has(value) == (old values).has(value) }

  values.sort_with((a, b) => a.compare(b) < 0)

  // The sort is only proved for a comparison that can't run out of memory, so this checks it.
  for at, value in values {
    invariant never_falls(values[..at])

    if at == 0 { continue }
    if value.compare(values[at - 1]) < 0 { panic("sorting puts figures in order") }
    prove every earlier in 0..at { not value.is_below(values[earlier]) } by {
      are_in_order(value, values[earlier], values[at - 1])
    }
  }

  Choices { values }
}

internal fn Choices.has(self, value: Figure) -> Bool {
  claim result == any choice in @values { value.equals(choice) }

  var low = 0, high = @values.size
  while low < high {
    decreases high - low
    invariant every at in 0..low { @values[at].is_below(value) }
    invariant every at in high..@values.size { value.is_below(@values[at]) }

    middle = low + (high - low) / 2
    order = value.compare(@values[middle])
    if order == 0 { return true }
    if order > 0 { low = middle + 1 } else { high = middle }
  }

  false
}

spec fn never_falls(values: [Figure]) -> Bool {
  every j in 0..values.size {
    every i in 0..j { not values[j].is_below(values[i]) }
  }
}
