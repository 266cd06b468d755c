fn inputs() -> Map<Text, Input> {
  ground = Input.choice("ground", ["firm", "soft", "ice"])
  Map.of([Input.number("wind"), Input.number("heat"), ground], x => (x.name, x))
}

fn verdict(all: [Condition], any: [Condition], given: [(Str, Str)]) -> Verdict {
  known = inputs()
  var point = Point()
  for (name, text) in given { point[name] = value_for(known, name, text) }
  Trigger { all: all.map(x => Check(x, known)), any: any.map(x => Check(x, known)) }.verdict(point)
}

// Returns which of the winds 19.9, 20 and 20.1 meet the condition.
fn winds_meeting(condition: Condition) -> Text {
  winds: List<Str> = ["19.9", "20.0", "20.1"]
  winds.filter(wind => verdict([condition], [], [("wind", wind)]) == :applies).join(" ")
}

test winds_meeting {
  :equals("wind", "20")           => "20.0"
  :one_of("wind", ["20.1", "20"]) => "20.0 20.1"
  :other_than("wind", "20")       => "19.9 20.1"
  :below("wind", "20")            => "19.9"
  :at_most("wind", "20")          => "19.9 20.0"
  :above("wind", "20")            => "20.1"
  :at_least("wind", "20")         => "20.0 20.1"
}

const windy_and_soft: List<Condition> = [:above("wind", "20"), :equals("ground", "soft")]

test "when all have to hold, a fact is asked for unless another rules the note out" {
  expect verdict([], [], []) == :applies
  expect verdict(windy_and_soft, [], [("wind", "25"), ("ground", "soft")]) == :applies
  expect verdict(windy_and_soft, [], [("wind", "25")]) == :depends_on("ground")
  expect verdict(windy_and_soft, [], [("ground", "ice")]) == :does_not_apply
}

test "when one has to hold, a fact is asked for unless another already does" {
  expect verdict([], windy_and_soft, [("ground", "soft")]) == :applies
  expect verdict([], windy_and_soft, [("ground", "ice")]) == :depends_on("wind")
  expect verdict([], windy_and_soft, [("wind", "5"), ("ground", "ice")]) == :does_not_apply
}

test "every value of a one_of counts" {
  expect winds_meeting(:one_of("wind", ["5", "20.1", "7", "8", "19.9"])) == "19.9 20.1"
}

test "a one_of has just its values, in any order or spelling, with repeats" (halves: List<i8>) {
  if halves.is_empty() { return }
  texts = halves.map(half => "{half}/2") + halves.first_items(3).map(half => "{5 * Int(half)}e-1")
  check = Check(:one_of("wind", texts), inputs())
  for half in -129..=128 {
    expect check.test.accepts(value_for(inputs(), "wind", "{half}/2"))
      == halves.any(listed => listed == half)
  }
}

test "the fact that's asked for is one that still decides the note" {
  icy: List<Condition> = [:equals("ground", "ice")]
  windy_or_cold: List<Condition> = [:below("heat", "0"), :above("wind", "20")]
  expect verdict(icy, windy_or_cold, [("wind", "25")]) == :depends_on("ground")
  expect verdict(icy, windy_or_cold, [("wind", "5"), ("ground", "ice")]) == :depends_on("heat")
}

test "a condition that could never be tested is refused" {
  expect Check(:above("wnid", "20"), inputs()) fails :undeclared_name("wnid")
  expect Check(:above("wind", "high"), inputs()) fails :impossible_value("wind", "high")
  expect Check(:equals("ground", "Soft"), inputs()) fails :impossible_value("ground", "Soft")
  expect Check(:above("ground", "firm"), inputs()) fails :not_numbered("ground")
  expect Check(:one_of("ground", []), inputs()) fails :no_choices("ground")
}

test "labels can't be put in order by any comparison" {
  (name, label) = ("ground", "firm")
  condition = each(
    Condition.below(name, label),
    Condition.at_most(name, label),
    Condition.above(name, label),
    Condition.at_least(name, label),
  )
  expect Check(condition, inputs()) fails :not_numbered("ground")
}
