// A plain model of README.md's rules for stations. Only the rounding of shares is the real code's.
import random
import ./amount { Amount }
import ./exposure
import ./helpers { each_alone }
import ./layout { Layout }
import ./percent { Percent }
import ./survey { Policy }
import ./weather { ByWeather, Weather, by_weather }

pub data StationModel { layout: Layout, policy: Policy }

pub fn drawn_policy(seed: u32) -> Policy {
  var rng = random.new(~seed)
  main_share = Percent([1, 10, 30, 50, 100][rng.below(5)])
  Policy { main_share, detection_limit: Amount([0.0, 1.0, 100.0][rng.below(3)]) }
}

// The sources with a main share in a reach that also bring at least `least`, and in which weather.
fn StationModel.prominent(self, reach: Size, least: F64) -> List<(Int, Weather)> {
  var found = List<(Int, Weather)>()
  for weather in Weather.all {
    parts = each_alone(@layout, weather, reach)
    shares = exposure.shares(parts.map(part => Amount(part))) else continue
    for source, part in parts {
      if shares[source] >= @policy.main_share and part * 1.000000001 >= least {
        found.push((source, weather))
      }
    }
  }

  found
}

pub fn StationModel.main(self) -> List<(Int, Weather)> {
  @layout.beds.flat_map(bed => @prominent(bed.reach, 0.0))
}

// The sources that each station covers, and in which weather.
pub fn StationModel.covered(self) -> List<List<(Int, Weather)>> {
  main = @main()
  @layout.stations.map(station => {
    @prominent(station.reach, @policy.detection_limit.value).filter(pair => main.has(pair))
  })
}

// What each source brings to all the beds.
pub fn StationModel.brought(self) -> ByWeather<List<F64>> {
  by_weather(weather => {
    all_parts = @layout.beds.map(bed => each_alone(@layout, weather, bed.reach))
    List.filled_by(@layout.sources.size, source => all_parts.sum(parts => parts[source]))
  })
}

pub fn watched_by(chosen: [Size], covered: [List<(Int, Weather)>]) -> Set<(Int, Weather)> {
  Set.of(chosen.flat_map(at => covered[at]))
}

pub fn worth(watched: Set<(Int, Weather)>, brought: ByWeather<List<F64>>) -> F64 {
  watched.keys().sum(((source, weather)) => brought.during(weather)[source])
}

// What "Covered by" says of a source in one kind of weather.
pub fn entry_for(
  pair: (Int, Weather),
  chosen: [Size],
  accessible: [Size],
  covered: [List<(Int, Weather)>],
) -> Text {
  names = chosen.filter(at => covered[at].has(pair)).map(at => "t{at}")
  if not names.is_empty() { return names.join(", ") }
  if accessible.any(at => covered[at].has(pair)) { return "NOT COVERED: needs more stations" }
  if covered.all(pairs => not pairs.has(pair)) { return "NOT COVERED: no station can pick it out" }
  "NOT COVERED: only inaccessible stations can pick it out"
}
