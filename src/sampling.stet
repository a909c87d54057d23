// Which sources matter at the beds, and which stations to visit to watch them.
import ./amount { Amount }
import ./cover { Site }
import ./estuary { Estuary }
import ./exposure { BedExposure }
import ./layout { Station }
import ./percent { FinePercent, Percent }
import ./solution { Contributions }
import ./weather { ByWeather, Weather, by_weather }

pub data Policy {
  main_share: Percent,      // A source stands out at a place if it has at least this share there.
  detection_limit: Amount,  // A station can't see a source that contributes less than this.
}

// A source, and the kinds of weather in which something holds of it.
pub data Sighting { source: Size, weathers: List<Weather> }

spec fn is_sighted(sightings: [Sighting], source: Int, weather: Weather) -> Bool {
  any sighting in sightings { sighting.source == source and sighting.weathers.has(weather) }
}

spec fn stands_out(source: Int, parts: [Amount], main_share: Percent) -> Bool {
  exposure.shares(parts) returns _
    and exposure.shares(parts) is some(shares)
    and shares.get(source) is some(share)
    and share >= main_share
}

spec fn is_main(source: Int, weather: Weather, beds: [BedExposure], main_share: Percent) -> Bool {
  any bed in beds {
    stands_out(source, bed.contributions.during(weather), main_share)
  }
}

spec fn can_pick_out(source: Int, parts: [Amount], policy: Policy) -> Bool {
  stands_out(source, parts, policy.main_share)
    and parts.get(source) is some(part)
    and part.value * 1.000000001 >= policy.detection_limit.value
}

// For each source, whether it has at least that share of a place's runoff.
fn standing_out(parts: [Amount], main_share: Percent) -> List<Bool> {
  claim result.size == parts.size
  claim every source in 0..parts.size { result[source] == stands_out(source, parts, main_share) }

  shares = exposure.shares(parts) else return List.filled(parts.size, false)
  shares.map(share => share >= main_share)
}

// For each source, whether it stands out at some bed.
fn main_during(
  weather: Weather,
  beds: [BedExposure],
  source_count: Size,
  main_share: Percent,
) -> List<Bool> {
  claim result.size == source_count
  claim every source in 0..source_count {
    result[source] == is_main(source, weather, beds, main_share)
  }

  var found = List.filled(source_count, false)
  for bed in beds {
    here = standing_out(bed.contributions.during(weather), main_share)
    for source, edit is_found in found { is_found = is_found or here[source] }
  }

  found
}

// The main sources that a sample from a place would pick out.
fn sightings_at(
  place: Contributions,
  main: ByWeather<List<Bool>>,
  policy: Policy,
) -> List<Sighting> {
  spec count = place.dry.size
  proved require place.wet.size == count and main.dry.size == count and main.wet.size == count
  claim every sighting in result { sighting.source < count and not sighting.weathers.is_empty() }
  claim every source in 0..count {
    every weather: Weather {
      is_sighted(result, source, weather)
        == (main.during(weather)[source] and can_pick_out(source, place.during(weather), policy))
    }
  }

  here = by_weather(weather => standing_out(place.during(weather), policy.main_share))
  var found = List<Sighting>()
  for source in 0..place.dry.size {
    invariant every sighting in found {
      sighting.source < source and not sighting.weathers.is_empty()
    }

    invariant every done in 0..source {
      every weather: Weather {
        is_sighted(found, done, weather)
          == (main.during(weather)[done] and can_pick_out(done, place.during(weather), policy))
      }
    }

    weathers = Weather.all.filter(weather => {
      main.during(weather)[source]
        and here.during(weather)[source]
        and amount.is_within(policy.detection_limit, place.during(weather)[source])
    })

    if not weathers.is_empty() { found.push(Sighting { source, weathers }) }
  }

  found
}

// What the sighted sources bring to a place, added up over the weathers in which they're sighted.
fn strength_at(place: Contributions, sightings: [Sighting]) -> Amount {
  amount.total(sightings.flat_map(sighting => {
    sighting.weathers.map(weather => place.during(weather)[sighting.source])
  }))
}

// What each source brings to all the beds, in dry and wet weather together.
fn overall_runoff(beds: [BedExposure], source_count: Size) -> List<Amount> {
  claim result.size == source_count

  List.filled_by(source_count, source => {
    amount.total(beds.map(bed => bed.contributions.dry[source].plus(bed.contributions.wet[source])))
  })
}

// Each source in each kind of weather is a separate item to cover.
fn item_of(source: Size, weather: Weather) -> Size { 2 * source + Int(weather) }

fn by_item<T>(source_count: Size, make: fn(Size, Weather) -> T) -> List<T> {
  List.filled_by(2 * source_count, item => make(item / 2, Weather.all[item % 2]))
}

// Each item's share of what all the sources bring to all the beds, in both kinds of weather.
fn item_shares(beds: [BedExposure], source_count: Size) -> List<FinePercent> {
  claim result.size == 2 * source_count

  runoff = by_item(source_count, (source, weather) => {
    amount.total(beds.map(bed => bed.contributions.during(weather)[source]))
  })

  exposure.fine_shares(runoff) else List.filled(runoff.size, FinePercent(0))
}

// The share of a bed's runoff, in one kind of weather, from the sources that aren't main then.
pub data Remainder { bed: Text, weather: Weather, share: Percent }

// Those that are as large as a main source's share, in the order of the beds.
fn large_remainders(
  beds: [BedExposure],
  main: ByWeather<List<Bool>>,
  main_share: Percent,
) -> List<Remainder> {
  var found = List<Remainder>()
  for bed in beds {
    for weather in Weather.all {
      shares = exposure.shares(bed.contributions.during(weather)) else continue
      var share = Percent(0)
      for source, is_main_now in main.during(weather) {
        if not is_main_now { share += shares[source] }
      }

      if share >= main_share { found.push(Remainder { bed: bed.name, weather, share }) }
    }
  }

  found
}

// Both are its share of the runoff at all the beds. One is printed, and the other breaks its ties.
pub data MainSource { source: Size, overall_share: Percent, fine_share: FinePercent }

pub data Survey {
  main_sources: List<MainSource>,  // The largest is first.
  main: ByWeather<List<Bool>>,     // For each of the layout's sources, whether it's a main one.
  item_shares: List<FinePercent>,  // At the positions that `item_of` gives.
  covered: List<List<Sighting>>,   // The main sources that each of the layout's stations covers.
  strengths: List<Amount>,         // What those sources bring to each station.
  remainders: List<Remainder>,     // The most exposed bed is first.
}

fn at_stations(estuary: Estuary) -> List<Contributions> {
  claim result.size == estuary.layout.stations.size
  claim every at, station in estuary.layout.stations {
    solution.are_contributions(result[at], estuary.layout, station.reach)
  }

  solution.contributions_at(estuary, estuary.layout.stations.map(station => station.reach))
}

spec fn is_listed(source: Int, main_sources: [MainSource]) -> Bool {
  any main in main_sources { main.source == source }
}

fn list_main(main: ByWeather<List<Bool>>, runoff: [Amount]) -> List<MainSource> {
  proved require main.dry.size == runoff.size and main.wet.size == runoff.size
  claim every source in 0..runoff.size {
    is_listed(source, result) == (main.dry[source] or main.wet[source])
  }

  shares = exposure.shares(runoff) else List.filled(runoff.size, Percent(0))
  fine_shares = exposure.fine_shares(runoff) else List.filled(runoff.size, FinePercent(0))
  var found = List<MainSource>()
  for source, overall_share in shares {
    if main.dry[source] or main.wet[source] {
      found.push(MainSource { source, overall_share, fine_share: fine_shares[source] })
    }
  }

  found.sorted_by(listed => (-listed.overall_share, -listed.fine_share))
}

pub fn survey(estuary: Estuary, policy: Policy) -> Survey {
  spec all_beds = exposure.at_beds(estuary)
  claim every source in 0..estuary.layout.sources.size {
    is_listed(source, result.main_sources)
      == (is_main(source, :dry, all_beds, policy.main_share)
        or is_main(source, :wet, all_beds, policy.main_share))
  }

  claim every source in 0..estuary.layout.sources.size {
    every weather: Weather {
      result.needs_cover(source, weather) == is_main(source, weather, all_beds, policy.main_share)
    }
  }

  // A station covers a source just when it can pick it out, in weather in which it's a main one.
  claim result.covered.size == estuary.layout.stations.size
  claim every station, place in at_stations(estuary) {
    every source in 0..estuary.layout.sources.size {
      every weather: Weather {
        is_sighted(result.covered[station], source, weather)
          == (is_main(source, weather, all_beds, policy.main_share)
            and can_pick_out(source, place.during(weather), policy))
      }
    }
  }

  claim every sightings in result.covered {
    every sighting in sightings { not sighting.weathers.is_empty() }
  }

  source_count = estuary.layout.sources.size
  var beds = exposure.at_beds(estuary)
  main = by_weather(weather => main_during(weather, beds, source_count, policy.main_share))
  main_sources = list_main(main, overall_runoff(beds, source_count))
  shares = item_shares(beds, source_count)
  exposure.rank(edit beds)
  remainders = large_remainders(beds, main, policy.main_share)

  // The stations come last, so that their contributions and the beds' aren't in memory together.
  places = at_stations(estuary)
  covered = places.map(place => sightings_at(place, main, policy))
  strengths = List.filled_by(places.size, at => strength_at(places[at], covered[at]))
  Survey { main_sources, main, item_shares: shares, covered, strengths, remainders }
}

spec fn Survey.needs_cover(self, source: Int, weather: Weather) -> Bool {
  @main.during(weather).get(source) == true
}

spec fn Survey.covers(self, station: Int, source: Int, weather: Weather) -> Bool {
  @covered.get(station) is some(sightings) and is_sighted(sightings, source, weather)
}

// Unlike `item_of` this can't overflow, so a claim can use it for every source.
spec fn has_item(items: [Size], source: Int, weather: Weather) -> Bool {
  any item in items { item == 2 * source + Int(weather) }
}

fn items_of(sightings: [Sighting]) -> List<Size> {
  claim every source: Size {
    every weather: Weather {
      has_item(result, source, weather) == is_sighted(sightings, source, weather)
    }
  }

  sightings.flat_map(
    sighting => sighting.weathers.map(weather => item_of(sighting.source, weather))
  )
}

fn Survey.sites(self, stations: [Station]) -> List<Site> {
  claim result.size == stations.size
  claim every at, site in result {
    site.is_accessible == stations[at].is_accessible and every source: Size {
      every weather: Weather {
        has_item(site.items, source, weather) == @covers(at, source, weather)
      }
    }
  }

  List.filled_by(stations.size, at => Site {
    is_accessible: stations[at].is_accessible,
    items: items_of(@covered[at]),
    strength: @strengths[at],
  })
}

// A source is worth covering whenever it's main, even if its share then rounds to nothing.
fn Survey.weights(self, source_count: Size) -> List<Size> {
  claim result.size == 2 * source_count
  claim every source in 0..source_count {
    every weather: Weather {
      item = item_of(source, weather)
      result[item]
        == if @needs_cover(source, weather) { max(@item_shares[item].units, 1) } else { 0 }
    }
  }

  by_item(source_count, (source, weather) => {
    share = @item_shares[item_of(source, weather)]
    Size(if @main.during(weather)[source] { max(share.units, 1) } else { 0 })
  })
}

// Returns positions in the layout's list of stations.
pub fn choose_stations(estuary: Estuary, surveyed: Survey, max_stations: Size) -> cover.Choice {
  claim result.sites.size <= max_stations
  claim every station in result.sites { estuary.layout.stations[station].is_accessible }
  claim every later in 0..result.sites.size {
    every earlier in 0..later { result.sites[earlier] != result.sites[later] }
  }

  // While the lab has a visit to spare, no main source goes unwatched in any weather in which the
  // lab could watch it.
  claim if result.sites.size < max_stations {
    every source in 0..estuary.layout.sources.size {
      every weather: Weather {
        every at, station in estuary.layout.stations {
          if surveyed.needs_cover(source, weather)
              and station.is_accessible
              and surveyed.covers(at, source, weather) {
            any chosen in result.sites { surveyed.covers(chosen, source, weather) }
          }
        }
      }
    }
  }

  claim if result.is_best {
    cover.is_unbeaten(
      result.sites,
      surveyed.sites(estuary.layout.stations),
      surveyed.weights(estuary.layout.sources.size),
      max_stations,
    )
  }

  // The lab is never sent to a station if a stronger one would lose it no cover.
  claim every station in result.sites {
    cover.is_strongest(
      station,
      result.sites,
      surveyed.sites(estuary.layout.stations),
      surveyed.weights(estuary.layout.sources.size),
    )
  }

  layout = estuary.layout
  cover.choose(surveyed.sites(layout.stations), surveyed.weights(layout.sources.size), max_stations)
}

// The chosen stations that cover a source in one kind of weather, or why there are none.
pub type Coverage = covered(List<Size>) | needs_more_stations | only_inaccessible | no_station

spec fn Coverage.holds(
  self,
  source: Int,
  weather: Weather,
  chosen: [Size],
  surveyed: Survey,
  stations: [Station],
) -> Bool {
  is_watched = any at in chosen { surveyed.covers(at, source, weather) }
  is_seen = any at in 0..stations.size { surveyed.covers(at, source, weather) }
  is_in_reach = any at, station in stations {
    station.is_accessible and surveyed.covers(at, source, weather)
  }

  match self {
    :covered(named) => is_watched and every at: Size {
      named.has(at) == (chosen.has(at) and surveyed.covers(at, source, weather))
    }
    :needs_more_stations => not is_watched and is_in_reach
    :only_inaccessible => not is_watched and not is_in_reach and is_seen
    :no_station => not is_watched and not is_seen
  }
}

fn Survey.coverage(
  self,
  source: Size,
  weather: Weather,
  chosen: [Size],
  stations: [Station],
) -> Coverage {
  claim result.holds(source, weather, chosen, self, stations)

  is_able = @covered.map(sightings => {
    sightings.any(sighting => sighting.source == source and sighting.weathers.has(weather))
  })

  covering = chosen.filter(at => is_able[at])
  if not covering.is_empty() { return :covered(covering) }

  able = List.filled_by(stations.size, at => at).filter(at => is_able[at])
  if able.is_empty() { return :no_station }
  if able.any(at => stations[at].is_accessible) { :needs_more_stations } else { :only_inaccessible }
}

pub type CoveredBy = whenever_main(Coverage) | differs(ByWeather<Coverage>)

pub fn Survey.covered_by(self, source: Size, chosen: [Size], stations: [Station]) -> CoveredBy {
  // One entry never hides a kind of weather in which the source is main and it isn't true.
  claim if result is :whenever_main(entry) {
    every weather: Weather {
      if @needs_cover(source, weather) { entry.holds(source, weather, chosen, self, stations) }
    }
  }

  claim if result is :differs(entries) {
    entries.dry != entries.wet and every weather: Weather {
      @needs_cover(source, weather)
        and entries.during(weather).holds(source, weather, chosen, self, stations)
    }
  }

  found = by_weather(weather => @coverage(source, weather, chosen, stations))
  if not @main.dry[source] { return :whenever_main(found.wet) }
  if not @main.wet[source] or found.dry == found.wet { return :whenever_main(found.dry) }
  :differs(found)
}
