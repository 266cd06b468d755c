// Schoolbook fractions for claims, so that one can give a figure's value as a formula. They're
// never reduced, and none of this is built.
part proofs/ratio

import ./figure { Figure }

pub spec data Ratio { top: Int, bottom: Int }

pub spec fn whole(number: Int) -> Ratio { Ratio { top: number, bottom: 1 } }

pub spec fn exact(figure: Figure) -> Ratio { Ratio { top: figure.top(), bottom: figure.bottom() } }

pub spec fn Ratio.plus(self, other: Ratio) -> Ratio {
  Ratio { top: @top * other.bottom + other.top * @bottom, bottom: @bottom * other.bottom }
}

pub spec fn Ratio.minus(self, other: Ratio) -> Ratio {
  Ratio { top: @top * other.bottom - other.top * @bottom, bottom: @bottom * other.bottom }
}

pub spec fn Ratio.times(self, other: Ratio) -> Ratio {
  Ratio { top: @top * other.top, bottom: @bottom * other.bottom }
}

pub spec fn Ratio.over(self, other: Ratio) -> Ratio {
  Ratio { top: @top * other.bottom, bottom: @bottom * other.top }
}

// Both bottoms have to be positive, since 0/0 would otherwise equal everything.
pub spec fn Ratio.equals(self, other: Ratio) -> Bool {
  @bottom > 0 and other.bottom > 0 and @top * other.bottom == other.top * @bottom
}

pub spec fn Ratio.is_at_most(self, limit: Ratio) -> Bool {
  @bottom > 0 and limit.bottom > 0 and @minus(limit).top <= 0
}

pub spec fn sum_of(figures: [Figure]) -> Ratio {
  claim result.bottom > 0

  last = figures.last() else return whole(0)
  sum_of(figures[..figures.size - 1]).plus(exact(last))
}
