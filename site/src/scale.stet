// The scale of a chart.

pub data Scale { low: Int, high: Int }

// It fits the values, so that a gain shows, but spans a fifth of its top, so that chance doesn't
// look like a large change. Its top has only zeros after two digits, and its bottom is as round.
pub fn fit(least: Size, most: Size) -> Scale {
  claim 0 <= result.low <= least and most <= result.high
  claim (result.high - result.low) * 5 >= result.high > 0

  // Neither end is farther out than it has to be by more than a tenth of the greatest value.
  claim (result.high - max(most, 1)) * 10 <= most
  claim (min(least, result.high * 4 / 5) - result.low) * 10 <= most

  var unit = 1
  while most > unit * 100 { unit *= 10 }
  high = max(most.ceil_div(unit), 1) * unit
  Scale { low: min(least, high * 4 / 5) / unit * unit, high }
}

expect fit(12_100_000, 14_213_603) == Scale { low: 12_000_000, high: 15_000_000 }
expect fit(7_400_000, 14_213_603) == Scale { low: 7_000_000, high: 15_000_000 }
expect fit(452, 452) == Scale { low: 360, high: 460 }
expect fit(80, 600) == Scale { low: 80, high: 600 }
expect fit(0, 0) == Scale { low: 0, high: 1 }
