// Stands in for some smooth curves with Chebyshev series, which are quick to evaluate and differ
// from them only by rounding. Each curve goes from a place of -1 to a place of 1.
import math { pi }

// Neighboring curves are evaluated together, by vector instructions.
const group_size = 8

type Group { terms: List<[F64; group_size]> }

pub type Series { groups: List<Group> }

// Fits `count` terms to each of the curves whose values `sample` gives, and keeps those that
// matter.
pub fn Series.new(count: Size, sample: fn(F64) -> List<F64>) -> Series {
  require count > 0

  places = List.filled_by(count, at => (pi * (F64(at) + 0.5) / F64(count)).cos())
  samples = places.map(place => sample(place))

  // Rounding alone gives every term a coefficient of nearly this size.
  noise = 1e-15 * F64(count) * (samples[0].map(value => value.abs()).max() else 0.0)
  Series {
    groups: List.filled_by(
      samples[0].size.ceil_div(group_size),
      at => Group(at * group_size, places, samples, noise),
    ),
  }
}

fn Group.new(first_curve: Size, places: [F64], samples: [List<F64>], noise: F64) -> Group {
  var terms = List.filled(places.size, [0.0; group_size])
  for at, place in places {
    values = samples[at][first_curve..].first_items(group_size)
    var previous = place, current = 1.0
    for order, edit term in terms {
      weight = current * (if order == 0 { 1.0 } else { 2.0 }) / F64(places.size)
      for curve, value in values { term[curve] += weight * value }
      (previous, current) = (current, 2.0 * place * current - previous)
    }
  }

  while terms.last() is some(term) and term.all(coefficient => coefficient.abs() <= noise) {
    _ = terms.pop()
  }

  Group { terms }
}

// Adds `scale` times each curve's value at `place` to that curve's total.
pub inline fn Series.add_to(self, edit totals: [F64], place: F64, scale: F64) {
  for at, group in @groups {
    var values = [0.0; group_size], previous = place, current = 1.0
    for term in group.terms {
      for curve in 0..group_size { values[curve] += current * term[curve] }
      (previous, current) = (current, 2.0 * place * current - previous)
    }

    edit rest = totals[at * group_size..]
    for curve in 0..min(group_size, rest.size) { rest[curve] += scale * values[curve] }
  }
}
