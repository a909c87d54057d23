// What all the measures would do together, if their combined cuts weren't rounded. It only explains
// why a bed stays above the limit, since the cuts as printed decide everything else.
import ./amount { Amount, tolerance }
import ./percent { whole }
import ./scheme { Problem }
import ./weather { Weather, by_weather }

// A fraction times a power of two. As a plain float, what many strong cuts leave of a trace would
// round to nothing, and so seem to meet any limit.
data Scaled { fraction: F64, exponent: Int }

fn Scaled.new(value: F64) -> Scaled {
  (fraction, exponent) = value.frexp()
  Scaled { fraction, exponent }
}

fn Scaled.times(self, other: Scaled) -> Scaled {
  product = Scaled(@fraction * other.fraction)
  Scaled { ..product, exponent: product.exponent + @exponent + other.exponent }
}

// The fraction of its load that each source keeps.
fn kept_by_all(problem: Problem, weather: Weather) -> List<Scaled> {
  var kept = List.filled(problem.source_count, Scaled(1.0))
  for measure in problem.measures {
    share = F64(whole - measure.cut.during(weather).units) / F64(whole)
    kept[measure.source] = kept[measure.source].times(Scaled(share))
  }

  kept
}

fn meets_limit(parts: [Amount], kept: [Scaled], limit: Amount) -> Bool {
  allowed = Scaled(limit.value)
  var total = 0.0  // It has the same power of two as `allowed`.
  for source, part in parts {
    left = Scaled(part.value).times(kept[source])
    if left.fraction > 0.0 and limit.value == 0.0 { return false }
    total += left.fraction.ldexp(left.exponent - allowed.exponent)
  }

  total <= allowed.fraction * (1.0 + tolerance)
}

// For each bed, whether it would be within the limit in both kinds of weather.
pub fn would_do(problem: Problem) -> List<Bool> {
  claim result.size == problem.beds.size

  kept = by_weather(weather => kept_by_all(problem, weather))
  problem.beds.map(bed => {
    meets_limit(bed.contributions.dry, kept.dry, problem.limit)
      and meets_limit(bed.contributions.wet, kept.wet, problem.limit)
  })
}
