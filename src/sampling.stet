// Which sources matter at the beds, and which stations to visit to watch them.
import ./amount { Amount }
import ./cover { Site }
import ./estuary { Estuary }
import ./exposure { BedExposure, Percent }
import ./solution { Contributions }
import ./weather { Weather }

pub data Policy {
  main_share: Percent,      // A source stands out at a place if it has at least this share there.
  detection_limit: Amount,  // A station can't see a source that contributes less than this.
}

// A source, and the kinds of weather in which something holds of it.
pub data Sighting { source: Size, weathers: List<Weather> }

// Finds the sources that stand out at a place, among those that `counts` accepts.
fn standing_out(
  place: Contributions,
  main_share: Percent,
  counts: fn(Size, Weather) -> Bool,
) -> List<Sighting> {
  var found = List.filled_by(place.dry.size, source => Sighting { source, weathers: [] })
  for weather in Weather.all {
    shares = exposure.shares(place.during(weather)) else continue
    for source, share in shares {
      if share >= main_share and counts(source, weather) { found[source].weathers.push(weather) }
    }
  }

  found.filter(sighting => not sighting.weathers.is_empty())
}

// For each source, the weather in which it stands out at some bed.
fn main_weathers(
  beds: [BedExposure],
  source_count: Size,
  main_share: Percent,
) -> List<Set<Weather>> {
  var found = List.filled(source_count, Set<Weather>())
  for bed in beds {
    for sighting in standing_out(bed.contributions, main_share, (_, _) => true) {
      found[sighting.source].extend(sighting.weathers)
    }
  }

  found
}

// Each source's share of the runoff at all the beds, in dry and wet weather together.
fn overall_shares(beds: [BedExposure], source_count: Size) -> List<Percent> {
  totals = List.filled_by(source_count, source => {
    amount.total(beds.map(bed => bed.contributions.dry[source].plus(bed.contributions.wet[source])))
  })

  exposure.shares(totals) else List.filled(source_count, Percent(0))
}

pub data MainSource { source: Size, overall_share: Percent }

pub data Survey {
  main_sources: List<MainSource>,  // The largest is first.
  covered: List<List<Sighting>>,   // The main sources that each of the layout's stations covers.
}

pub fn survey(estuary: Estuary, policy: Policy) -> Survey {
  layout = estuary.layout
  beds = exposure.at_beds(estuary)
  weathers = main_weathers(beds, layout.sources.size, policy.main_share)
  var main_sources = List<MainSource>()
  for source, overall_share in overall_shares(beds, layout.sources.size) {
    if not weathers[source].is_empty() { main_sources.push(MainSource { source, overall_share }) }
  }

  main_sources.sort_by(main => -main.overall_share)
  places = solution.contributions_at(estuary, layout.stations.map(station => station.reach))
  covered = places.map(place => standing_out(place, policy.main_share, (source, weather) => {
    weathers[source].has(weather)
      and place.during(weather)[source].value >= policy.detection_limit.value
  }))

  Survey { main_sources, covered }
}

// Returns positions in the layout's list of stations.
pub fn choose_stations(estuary: Estuary, surveyed: Survey, max_stations: Size) -> cover.Choice {
  claim result.sites.size <= max_stations
  claim every station in result.sites { estuary.layout.stations[station].is_accessible }
  claim every later in 0..result.sites.size {
    every earlier in 0..later { result.sites[earlier] != result.sites[later] }
  }

  stations = estuary.layout.stations
  sites = List.filled_by(stations.size, at => Site {
    is_accessible: stations[at].is_accessible,
    sources: surveyed.covered[at].map(sighting => sighting.source),
  })

  // A main source is worth covering even if its overall share rounds to nothing.
  var weights = List.filled(estuary.layout.sources.size, Size(0))
  for main in surveyed.main_sources { weights[main.source] = max(main.overall_share.units, 1) }
  cover.choose(sites, weights, max_stations)
}
