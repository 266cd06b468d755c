fn refusal_text(refusal: Refusal) -> Text { "{refusal}" }

test refusal_text {
  :unknown_name("spam")                         => `the chart has no axis or fact named "spam"`
  :given_twice("span")                          => "span is given twice"
  :unknown_value("span", "ten")                 => `"ten" isn't a value for span`
  :missing_axis("span")                         => "no value is given for span"
  :too_low("span", Figure.of(1), Figure.of(3))  => "span is 1, and the chart only goes down to 3"
  :blank(["oak", "6"], "too long")              => "the cell [oak, 6] is blank: too long"
  :too_high("span", Figure.of(9), Figure.of(6)) => "span is 9, and the chart only goes up to 6"
  :blank(["oak", "6"], "")                      => "the cell [oak, 6] is blank"
  :missing_fact("wind", "a")                    => "note a depends on wind, which isn't given"
  :forbidden("1", "dry only", [])               => "note 1 forbids this: dry only"
  :forbidden("a", "dry only", ["oak", "6"])     => "note a forbids the cell [oak, 6]: dry only"
}

expect refusal_text(:between_headings("span", Figure.of(4), Figure.of(3), Figure.of(6)))
  == "span has to be on a heading, and 4 is between 3 and 6"

expect refusal_text(:extrapolated_through_note("span", "a", "Add 1."))
  == "span can't be extrapolated through note a: Add 1."

fn mistake_text(mistake: Mistake) -> Text { "{mistake}" }

test mistake_text {
  :not_a_number("3O")                       => `"3O" isn't a number`
  :out_of_order("span", "2")                => "the heading 2 of span is repeated or out of order"
  :unknown_heading("span", "5")             => `span has no heading "5"`
  :wrong_heading_count(1, 2)                => "expected 1 heading, but got 2"
  :wrong_cell_count(3, 2)                   => "a row has 3 cells, but this one has 2"
  :entered_twice(["oak", "6"])              => "the cell [oak, 6] was already entered"
  :left_out(["oak", "6"])                   => "the cell [oak, 6] was never entered"
  :marks_blank("a", ["oak", "6"])           => "note a is on the blank [oak, 6]"
  :no_choices("wood")                       => "wood needs at least one heading or choice"
  :repeated_label("wood", "oak")            => `wood has "oak" twice`
  :not_numbered("wood")                     => "wood has labels, so nothing is above or below them"
  :cannot_extrapolate("x")                  => "to extrapolate, x has to interpolate between two headings"
  :limit_inside_headings("x", Figure.of(4)) => "the limit 4 is short of the end of x"
  :no_axes                                  => "a chart needs at least one axis"
  :repeated_name("x")                       => "the name x is used twice"
  :undeclared_name("wnid")                  => `the chart has no axis or fact named "wnid"`
  :impossible_value("wind", "high")         => `"high" isn't a value for wind`
  :repeated_mark("a")                       => "there's already a note a"
  :not_an_axis("wind")                      => `the chart has no axis named "wind"`
  :marks_nothing("a")                       => "note a isn't on any cell or heading"
  :never_applies("a")                       => "note a can never apply: no point meets its conditions"
}
