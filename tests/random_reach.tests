// Checks that the random charts and points reach the cases that they're meant to test.
import random
import smallprint { Figure, Policy }
import ./random_charts { compare_chart }
import ./random_models { random_sample }

test "the random charts reach four-way interpolation, stacked notes and counts" {
  set_time_limit(120s)
  readings = List.filled_by(2000, seed => u64(seed)).flat_map(compare_chart)
  expect readings.size > 14_000
  expect readings.any(reading => reading.cells.size == 8)
  expect readings.any(reading => reading.cells.size == 16)
  expect readings.any(reading => reading.cells.any(cell => cell.notes.size > 2))
  expect readings.any(reading => reading.notes.size > 2)
  expect readings.any(reading => reading.cells.any(cell => cell.weight.numerator.negative))
  inner = readings.flat_map(reading => reading.cells).filter(cell => cell.weight.numerator.negative)
  expect inner.count(cell => cell.figure != cell.printed) > 100
  notes = readings.flat_map(reading => reading.cells.flat_map(cell => cell.notes) + reading.notes)
  counts = notes.filter_map(note => note.tally?.count)
  expect counts.count(count => count == Figure.of(0)) > 200
  expect counts.count(count => count.compare(Figure.of(1)) > 0) > 200
  expect counts.count(count => "{count}".contains("/")) > 20
}

test "the random points are often near misses, under every policy and past the ends" {
  var rng = random.new(0), inside = List<Policy>(), outside = 0
  for _ in 0..2000 {
    sample = random_sample(edit rng)
    point = sample.random_point(edit rng)
    for ruler in sample.model.rulers {
      value = point[ruler.name]
      if ruler.headings.has(value) or ruler.near_headings(value).is_empty() { continue }
      lower = ruler.headings.count(heading => heading < value)
      if 0 < lower < ruler.headings.size { inside.push(ruler.policy) } else { outside += 1 }
    }
  }

  for policy in Policy.all { expect inside.count(other => other == policy) >= 5 }
  expect outside > 50
}
