// Reads printed lookup charts, small print included.

pub module

import ./chart/axis
import ./chart/chart
import ./chart/draft
import ./chart/figure
import ./chart/grid
import ./chart/problems
import ./chart/reading

pub type Figure = figure.Figure
pub type Axis = axis.Axis
pub type Policy = axis.Policy
pub type Beyond = axis.Beyond
pub type Draft = draft.Draft
pub type Span = grid.Span
pub type Chart = chart.Chart
pub type Reading = reading.Reading
pub type UsedCell = reading.UsedCell
pub type Mistake = problems.Mistake
pub type Refusal = problems.Refusal
