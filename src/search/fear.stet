// How the search deals with noise.
//
// The whole of the noise takes as long as several other runs, and looking for chaos in it takes two
// more such runs. Neither often shows anything new. So the search does without them until noise has
// stopped some gains. After that it has to pay for them, and saves time in other ways.
part of search

// What noise has been seen to do to gains. It only ever gets worse.
type Fear = nothing | shaking | chaos

fn Fear.after(self, verdict: Verdict) -> Fear {
  match verdict {
    :erratic => :chaos
    :shaken if self is :nothing => :shaking
    else => self
  }
}

// How closely a noisy run is examined.
table Scrutiny | depth: Depth | seeks_chaos: Bool {
  slight       | :brief       | false
  full         | :rough       | false
  utmost       | :rough       | true
}

// A scout only looks for what has been seen. It's the leader that looks for something new, and at
// first only on lively processes, where that's likeliest.
table scrutiny_for(role: Role, fear: Fear, is_lively: Bool) -> Scrutiny {
  :scout  | :nothing | _     => :slight
  :scout  | :shaking | _     => :full
  :scout  | :chaos   | _     => :utmost
  :leader | :nothing | false => :slight
  :leader | _        | _     => :utmost
}

// Once acceptable gains are known, most others are stopped for being slow. So a long noisy run
// waits until the other suspects have had their turn.
fn Fear.defers(self, trial: Trial, best: Score) -> Bool {
  self is not :nothing and trial.scenario is :noise and best.verdict is :acceptable
}

// Gains that help cost a long noisy run, so they have to be this much faster to be worth it.
const worthwhile = 0.998

// The score that other gains have to beat.
fn Fear.bar(self, best: Score) -> Score {
  if self is :nothing or best.verdict is not :acceptable { return best }
  Score { ..best, amount: worthwhile * best.amount }
}

// An attempt without noise costs about one run to rest, since most are stopped by their first. An
// error that fades steadily takes roughly this many times as long to reach 0.01% as a band of 2%.
const settling_times_per_attempt = 2.5

// However slow the gains are, an attempt gets no more than this many response times. That's half
// of the noise, so hearing all of it always counts as at least two attempts.
const longest_attempt = 25.0

// How many of a scout's attempts are used up by runs that cover `seconds`. Noise makes runs long,
// and leads to slow gains, so then they're counted against the time of an attempt without it.
fn Fear.attempts_used(self, seconds: F64, best: Score, response_time: F64) -> F64 {
  if self is :nothing { return 1.0 }

  usual = if best.verdict is :acceptable {
    settling_times_per_attempt * best.amount
  } else {
    F64.infinity()
  }

  max(seconds / usual.clamp(response_time, longest_attempt * response_time), 1.0)
}
