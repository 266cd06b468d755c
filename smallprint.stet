// Reads printed lookup charts, small print included.

pub module

import ./chart/figure

pub type Figure = figure.Figure
