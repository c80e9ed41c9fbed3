// Decides when a run ends, and why.
part of bench

// Ways to end a run early. One that passes `overshoot`, `settling` or `wear` is abandoned. A rough
// one ends as soon as it has settled, or is a tank's that's creeping to rest, and doesn't look for
// its largest error between samples. So that, its overshoot and its wear may be a little low. It
// also gives up at the first deadline. Once its wear has been counted, a rough noisy run ends if it
// has left the band, or if it's brief.
pub data Cutoff {
  overshoot: F64 = F64.infinity(),
  settling: F64 = F64.infinity(),
  wear: F64 = F64.infinity(),
  is_rough: Bool = false,
  is_brief: Bool = false,
}

// How long runs last, in response times.
const deadline_response_times = 200.0
const noise_response_times = 50.0

// A loop that's at rest can still add to its overshoot and its wear. So its run goes on until the
// actuator stays this near to where it's needed, and swings no further than this in all, as a share
// of the whole move that was needed.
const final_share = 1e-8

// That takes a rest time and this many more periods, since a few samples can miss a faint
// swing.
const final_periods = 20.0

fn Bench.noise_duration(self) -> F64 { noise_response_times * @response_time() }

// How near to `needed` the actuator has to stay for a run to end.
fn Bench.final_distance(self, process: Process, setup: Setup, needed: F64) -> F64 {
  if process.is_tank() {
    move = move_for(process, setup.size, @response_time())
    return final_share * if setup.load == 0.0 { move } else { min(move, setup.load.abs()) }
  }

  rounding = F64.epsilon() * max(needed.abs(), @rest.abs())
  max(final_share * (needed - setup.position).abs(), rounding)
}

// Follows a running total from one deadline to the next. `growth` is what it gained last time.
type Tally { total: F64 = 0.0, growth: F64 = F64.infinity() }

type Trend = dying_away | steady | building_up

fn Tally.update(edit self, total: F64) -> Trend {
  (growth, previous) = (total - @total, @growth)
  (@total, @growth) = (total, growth)
  if growth > 1.01 * previous { return :building_up }
  if final_share * total < growth < 0.99 * previous { :dying_away } else { :steady }
}

// Follows a tank's error from one deadline to the next. `change` is how far it moved last time.
type Drift { error: F64 = 0.0, change: F64 = F64.infinity() }

type Heading = harmless | undecided | away

// A change that shows in the figures has to be followed, and so does a drift that may yet turn
// back.
fn Drift.update(edit self, error: F64) -> Heading {
  (change, previous) = (error - @error, @change)
  (@error, @change) = (error, change)
  if change.abs() > resolution { return :undecided }
  if change == 0.0 or (change > 0.0) != (error > 0.0) { return :harmless }
  if change.abs() < 0.99 * previous.abs() { :undecided } else { :away }
}

// All that a loop's future depends on, if there's no noise. One that comes back to exactly this
// without having rested will go round forever.
type Snapshot { position: F64, controller: Controller, plant: Plant }
