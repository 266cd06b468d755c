// Lemmas for the claims on the corners' weights.
part of grid

proof fn keeps_weight(stops: [Stop], start: Corner, corner: Corner) {
  require start.position.size < stops.size, corner.extends(start, stops[start.position.size])
  require exact(start.weight).equals(weight_among(stops, start.position))
  claim exact(corner.weight).equals(weight_among(stops, corner.position))
}

// Taking a share from a weight leaves the other share of it.
proof fn is_the_rest(weight: Ratio, share: Ratio, upper: Ratio, lower: Ratio) {
  require weight.bottom > 0, upper.equals(weight.times(share)), lower.equals(weight.minus(upper))
  claim lower.equals(weight.times(whole(1).minus(share)))
  claim lower.plus(upper).equals(weight)
}
