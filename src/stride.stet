// Solves a chain of lags exactly, for a time in which its input is constant.
//
// A lag's gap is how far its level is short of what feeds it. The chain is linear, so each gap acts
// like a step into that lag, and every level moves by a fixed share of each gap at or before it.
//
// A tank's integrator comes first, and its level feeds the lags. It has no gap: the input itself
// moves every level by a fixed share, and nothing else moves the integrator's. So it can't leak.

pub type Stride {
  pub readonly seconds: F64,
  groups: List<Group>,
  output_shares: List<F64>,  // The last lag's share of each gap.
  inflow_shares: List<F64>,  // Each level's share of a tank's input. Otherwise there are none.
}

// Neighboring lags are moved together, since a long chain needs the speed of vector instructions.
const group_size = 8

type Group { terms: List<Term> }

// The group's shares of the gaps after the last term's, up to that of `last_lag`. Gaps with the
// same shares need only one term, since they add up to the difference of two levels. In a long
// chain, most shares are 0 or 1.
type Term { last_lag: Size, shares: [F64; group_size] }

// The output goes from `start` to `end`, and travels at most `distance` on the way, up and down.
pub data Course { start: F64, end: F64, distance: F64 }

// The output is never above its `ceiling`, or further from 0 than its `extent`.
pub fn Course.ceiling(self) -> F64 { (@start + @end + @distance) / 2.0 }
pub fn Course.extent(self) -> F64 { ((@start + @end).abs() + @distance) / 2.0 }

// Adds the effect of something that moves the output only one way.
pub fn Course.with_move(self, move: F64) -> Course {
  Course { start: @start, end: @end + move, distance: @distance + move.abs() }
}

// A share that's this small beside that of the gap's own lag is lost in rounding, so it's left out.
const negligible = 1e-16

fn Group.new(first_lag: Size, responses: [List<F64>]) -> Group {
  end = min(first_lag + group_size, responses.size)
  var terms = List<Term>()
  for gap, response in responses[..end] {
    var shares = [0.0; group_size]
    for lag in max(gap, first_lag)..end {
      if response[lag] >= negligible * response[gap] { shares[lag - first_lag] = response[lag] }
    }

    if terms.last() is some(term) and are_alike(term.shares, shares) { _ = terms.pop() }
    terms.push(Term { last_lag: gap, shares })
  }

  Group { terms }
}

// The shares differ only by rounding.
fn are_alike(first: [F64; group_size], second: [F64; group_size]) -> Bool {
  for at, share in first {
    if not share.is_near(second[at], 1e-15 * share) { return false }
  }

  true
}

// Finds the shares by having `respond` move levels whose only gap is one of 1, at the given lag.
fn Stride.new(
  seconds: F64,
  count: Size,
  inflow_shares: [F64],
  respond: fn(edit [F64], Size),
) -> Stride {
  shares = List.filled_by(count, gap => {
    var levels = List.filled_by(count, lag => if lag < gap { 1.0 } else { 0.0 })
    respond(edit levels, gap)
    levels
  })

  Stride {
    seconds,
    groups: List.filled_by(count.ceil_div(group_size), at => Group(at * group_size, shares)),
    output_shares: shares.map(levels => levels[count - 1]),
    inflow_shares,
  }
}

// Unlike the formula for a chain's response, this works for lags that are equal, or nearly so.
fn Stride.doubled(self) -> Stride {
  var inflow_shares = @inflow_shares
  if not inflow_shares.is_empty() { @advance(edit inflow_shares, 1.0) }

  Stride(2.0 * @seconds, @output_shares.size, inflow_shares, (edit levels, _) => {
    for _ in 0..2 { @advance_lags(edit levels, 1.0) }
  })
}

// Returns strides that are each twice as long as the one before, up to `seconds`. The first is so
// short that a gap's effect on any lag but its own is negligible. With no lags, it's a negligible
// part of the whole.
pub fn strides_up_to(seconds: F64, lags: [F64], integrator: F64? = none) -> List<Stride> {
  var instant = seconds
  while instant > negligible * (lags.min() else seconds) { instant /= 2.0 }

  var inflow_shares = List<F64>()
  if integrator is some(time) {
    inflow_shares.push(instant / time)
    inflow_shares.grow_by(lags.size, 0.0)
  }

  shortest = Stride(instant, lags.size, inflow_shares, (edit levels, gap) => {
    levels[gap] = instant / lags[gap]
  })

  var strides: List<Stride> = [shortest]
  while strides.last() is some(longest) and longest.seconds < seconds {
    strides.push(longest.doubled())
  }

  strides
}

// What the output would do in this stride. A chain's step response never falls, so each gap moves
// the output only one way, as does a tank's input. The sizes of those moves bound its travel.
pub inline fn Stride.course(self, levels: [F64], input: F64) -> Course {
  inflow_share = @inflow_shares.last() else return @course_of_lags(levels, input)
  @course_of_lags(levels[1..], levels[0]).with_move(inflow_share * input)
}

// This and `advance_lags` are the whole job if there's no integrator.
pub inline fn Stride.course_of_lags(self, levels: [F64], input: F64) -> Course {
  var feed = input, change = 0.0, distance = 0.0
  for at, level in levels {
    move = @output_shares[at] * (feed - level)
    change += move
    distance += move.abs()
    feed = level
  }

  Course { start: feed, end: feed + change, distance }
}

pub inline fn Stride.advance(self, edit levels: [F64], input: F64) {
  if @inflow_shares.is_empty() { return @advance_lags(edit levels, input) }

  held = levels[0]
  @advance_lags(edit levels[1..], held)
  for at, share in @inflow_shares { levels[at] += share * input }
}

// Goes from the last group to the first, so that each gap is read before its levels move.
pub inline fn Stride.advance_lags(self, edit levels: [F64], input: F64) {
  for at, group in reverse @groups {
    var moves = [0.0; group_size]
    var feed = input
    for term in group.terms {
      level = levels[term.last_lag]
      for lag in 0..group_size { moves[lag] += term.shares[lag] * (feed - level) }
      feed = level
    }

    edit moved = levels[at * group_size..]
    for lag in 0..min(group_size, moved.size) { moved[lag] += moves[lag] }
  }
}
