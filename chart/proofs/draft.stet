// A lemma for the search for a gap.
part of draft

// Each step passes another cell, so the search can't pass more positions than there are cells.
proof fn passes_one_more(keys: [Position], previous: [Size], next: [Size]) {
  require keys.has(previous), is_before(previous, next)
  claim keys.count(key => is_before(key, next)) > keys.count(key => is_before(key, previous))
}
