// A lemma about conditions.
part of condition

// Conditions look only at values, however they're written.
pub proof fn Trigger.stays_ruled_out(self, point: Point, other: Point) {
  claim if @is_ruled_out(point) and has_values_of(other, point) { @is_ruled_out(other) }
}

spec fn has_values_of(other: Point, point: Point) -> Bool {
  every name, value in point { other.get(name) is some(same) and same.equals(value) }
}
