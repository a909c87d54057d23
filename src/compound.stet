// The cut that several measures make together. Each removes its share of what the others leave, and
// the result is rounded down once. `chosen` has a Bool for each measure.
import big { Integer }
import ./excess { Cut, whole }
import ./exposure { Percent }
import ./layout { Measure }
import ./weather { Weather }

pub fn combined_cut(measures: [Measure], chosen: [Bool], source: Size, weather: Weather) -> Cut {
  var kept = Integer.from_int(whole), divisor = Integer.from_int(1)
  for at, measure in measures {
    if measure.source == source and chosen[at] {
      kept = kept.mul_int(whole - measure.cut.during(weather).units)
      divisor = divisor.mul_int(whole)
    }
  }

  rounded = kept.div_rounded(divisor, :ceiling)?.to_int() else panic("at most the whole is kept")
  Percent.units(whole - rounded)
}
