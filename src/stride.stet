// Solves a chain of lags exactly, for a time in which its input is constant.
//
// A lag's gap is how far its level is short of what feeds it. The chain is linear, so each gap acts
// like a step into that lag, and every level moves by a fixed share of each gap at or before it.

// `shares[i][k]` is the response of lag i + k to a unit step into lag i, after `seconds`.
pub type Stride { pub readonly seconds: F64, shares: List<List<F64>> }

// A share that's this small beside the lag's own is lost in rounding, so it's left out.
const negligible = 1e-16

// For a time so short that the effect of each lag's move on the next is negligible.
fn Stride.instant(lags: [F64], seconds: F64) -> Stride {
  Stride { seconds, shares: lags.map(lag => [seconds / lag]) }
}

// Carries each step response on for a second stride. Unlike the formula for a chain's response,
// this works for lags that are equal, or nearly so.
fn Stride.doubled(self) -> Stride {
  shares = List.filled_by(@shares.size, first => {
    var levels = @shares[first]
    levels.grow_to(@shares.size - first, 0.0)
    close_gaps(edit levels, @shares[first..], 1.0)
    levels.truncate(levels.count(level => level >= negligible * levels[0]))
    levels
  })

  Stride { seconds: 2.0 * @seconds, shares }
}

// Returns strides that are each twice as long as the one before, from an instant up to `seconds`.
pub fn strides_up_to(seconds: F64, lags: [F64]) -> List<Stride> {
  var instant = seconds
  while lags.any(lag => instant > negligible * lag) { instant /= 2.0 }

  var strides: List<Stride> = [Stride.instant(lags, instant)]
  while strides.last() is some(longest) and longest.seconds < seconds {
    strides.push(longest.doubled())
  }

  strides
}

// Goes from the last lag to the first, so that each gap is read before its levels move.
fn close_gaps(edit levels: [F64], shares: [List<F64>], input: F64) {
  for first, response in reverse shares {
    gap = (if first == 0 { input } else { levels[first - 1] }) - levels[first]
    for k, edit level in levels[first..first + response.size] { level += response[k] * gap }
  }
}

pub fn Stride.advance(self, edit levels: [F64], input: F64) {
  close_gaps(edit levels, @shares, input)
}
