// Reads printed lookup charts, small print included.

pub module

import ./chart/axis
import ./chart/figure
import ./chart/problems

pub type Figure = figure.Figure
pub type Axis = axis.Axis
pub type Policy = axis.Policy
pub type Beyond = axis.Beyond
pub type Mistake = problems.Mistake
pub type Refusal = problems.Refusal
