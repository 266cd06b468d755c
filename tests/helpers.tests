import ../chart/figure { Figure }

pub fn figure(text: Str) -> Figure { Figure.read(text) else panic("{text} is a number") }
