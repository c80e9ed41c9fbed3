// Solves a chain of lags for an input that travels at a steady rate, and stays where it arrives.
//
// The chain is linear, so a stride is taken with the input held at the ramp's start, and what the
// ramp adds to each level is found separately. That depends on how long the ramp lasts, which is
// different in every period.
import ./series { Series }
import ./stride { Stride }

// An input that's `seconds` away from `end`. One that has arrived has no seconds left.
pub data Ramp { end: F64, rate: F64 = 0.0, seconds: F64 = 0.0 }

pub fn Ramp.new(start: F64, end: F64, speed: F64) -> Ramp {
  seconds = (end - start).abs() / speed
  if seconds == 0.0 { return Ramp { end } }
  Ramp { end, rate: if end > start { speed } else { -speed }, seconds }
}

pub fn Ramp.start(self) -> F64 { @end - @rate * @seconds }

// What's left of it after some time.
pub fn Ramp.after(self, seconds: F64) -> Ramp {
  Ramp { ..self, seconds: if @seconds > seconds { @seconds - seconds } else { 0.0 } }
}

// What a ramp does to the levels in one stride, if it's under way at the stride's start.
pub type RampResponse {
  seconds: F64,
  throughout: List<F64>,  // Each level's move, for a rate of 1 that's kept up to the stride's end.

  // Each level's share of a ramp that ends in the first half, by when it ends. Even the shortest
  // lag has the second half to catch up in, so these are smooth curves.
  early_shares: Series,
}

// Adds to `moves` what the ramp does to each level in the last of these strides, and returns what
// it does to the output.
pub inline fn add_ramp(responses: [RampResponse], ramp: Ramp, edit moves: [F64]) -> F64 {
  if ramp.seconds == 0.0 { return 0.0 }

  // With no levels, the output is the input.
  whole = responses[responses.size - 1]
  before = moves.last() else return ramp.rate * min(ramp.seconds, whole.seconds)

  if ramp.seconds >= whole.seconds {
    for lag, move in whole.throughout { moves[lag] += ramp.rate * move }
  } else {
    // The stride ends with a shorter one, its tail, in whose first half the ramp ends.
    var at = responses.size - 1
    while at > 0 and responses[at - 1].seconds > whole.seconds - ramp.seconds { at -= 1 }
    tail = responses[at]
    if at < responses.size - 1 {
      for lag, move in whole.throughout { moves[lag] += ramp.rate * (move - tail.throughout[lag]) }
    }

    left = ramp.seconds - (whole.seconds - tail.seconds)
    tail.early_shares.add_to(edit moves, 4.0 * left / tail.seconds - 1.0, ramp.rate * left)
  }

  moves[moves.size - 1] - before
}

// A response for each of the strides that `strides_up_to` gave, for a chain of `count` levels.
pub fn ramp_responses(strides: [Stride], count: Size) -> List<RampResponse> {
  // A longer chain's response can turn more sharply.
  term_count = 20 + 3 * count.isqrt()

  var responses = List<RampResponse>()
  for stride in strides {
    throughout = levels_after(Ramp(0.0, stride.seconds, 1.0), strides, responses, count)
    early_shares = Series(term_count, place => {
      seconds = (place + 1.0) * stride.seconds / 4.0
      levels_after(Ramp(0.0, 1.0, 1.0 / seconds), strides, responses, count)
    })

    responses.push(RampResponse { seconds: stride.seconds, throughout, early_shares })
  }

  responses
}

// Takes the first stride whose response isn't `known`, from rest, as two of the one before it.
fn levels_after(ramp: Ramp, strides: [Stride], known: [RampResponse], count: Size) -> List<F64> {
  var levels = List.filled(count, 0.0)

  // The shortest stride is over before the levels can move, so only the input's mean matters.
  if known.is_empty() {
    strides[0].advance(edit levels, ramp.end * (1.0 - ramp.seconds / strides[0].seconds / 2.0))
    return levels
  }

  half = strides[known.size - 1]
  rest = ramp.after(half.seconds)
  _ = add_ramp(known, ramp, edit levels)
  half.advance(edit levels, rest.start())
  _ = add_ramp(known, rest, edit levels)
  levels
}
