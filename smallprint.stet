// Reads printed lookup charts, small print included.

pub module
