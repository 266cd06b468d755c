// Reads printed lookup charts, small print included. Declare each Axis, enter the cells and
// footnotes in a Draft, make a Chart of it, and `read` that at a point. README.md has an example.

pub module

import ./chart/axis
import ./chart/chart
import ./chart/condition
import ./chart/counter
import ./chart/draft
import ./chart/figure
import ./chart/footnote
import ./chart/grid
import ./chart/input
import ./chart/problems
import ./chart/reading

pub type Figure = figure.Figure
pub type Axis = axis.Axis
pub type Policy = axis.Policy
pub type Beyond = axis.Beyond
pub type Draft = draft.Draft
pub type Span = grid.Span
pub type Fact = input.Input
pub type Footnote = footnote.Footnote
pub type Place = draft.Place
pub type Effect = footnote.Effect
pub type Operation = footnote.Operation
pub type CountedAmount = counter.CountedAmount
pub type Threshold = counter.Threshold
pub type PartStep = counter.PartStep
pub type Condition = condition.Condition
pub type Chart = chart.Chart
pub type Reading = reading.Reading
pub type UsedCell = reading.UsedCell
pub type UsedNote = footnote.UsedNote
pub type Tally = counter.Tally
pub type Mistake = problems.Mistake
pub type Refusal = problems.Refusal
