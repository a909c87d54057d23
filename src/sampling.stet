// Which sources matter at the beds, and which stations to visit to watch them.
import ./amount { Amount, zero }
import ./cover { Site }
import ./estuary { Estuary }
import ./exposure { BedExposure }
import ./items { Item, by_item, has_item, item_of, part_of, source_of, weather_of }
import ./layout { Station }
import ./percent { FinePercent, Percent }
import ./solution { Contributions }
import ./weather { ByWeather, Weather, by_weather }

pub data Policy {
  main_share: Percent,      // A source stands out at a place if it has at least this share there.
  detection_limit: Amount,  // A station can't see a source that contributes less than this.
}

spec fn stands_out(source: Int, parts: [Amount], main_share: Percent) -> Bool {
  exposure.shares(parts) returns _
    and exposure.shares(parts) is some(shares)
    and shares.get(source) is some(share)
    and share >= main_share
}

spec fn is_main(source: Int, weather: Weather, beds: [BedExposure], main_share: Percent) -> Bool {
  any bed in beds {
    stands_out(source, bed.contributions.during(weather), main_share)
  }
}

spec fn can_pick_out(source: Int, parts: [Amount], policy: Policy) -> Bool {
  stands_out(source, parts, policy.main_share)
    and parts.get(source) is some(part)
    and part.value * 1.000000001 >= policy.detection_limit.value
}

// For each item, whether its source has at least that share of a place's runoff in its weather.
fn standing_out(place: Contributions, main_share: Percent) -> List<Bool> {
  claim result.size == 2 * place.dry.size
  claim every item in 0..result.size {
    result[item] == stands_out(source_of(item), place.during(weather_of(item)), main_share)
  }

  shares = by_weather(weather => exposure.shares(place.during(weather)))
  by_item(place.dry.size, item => {
    shares.during(weather_of(item)) is some(all) and all[source_of(item)] >= main_share
  })
}

// For each item, whether it stands out at some bed.
fn main_items(beds: [BedExposure], source_count: Size, main_share: Percent) -> List<Bool> {
  claim result.size == 2 * source_count
  claim every source in 0..source_count {
    every weather: Weather {
      result[item_of(source, weather)] == is_main(source, weather, beds, main_share)
    }
  }

  var found = by_item(source_count, _ => false)
  for bed in beds {
    here = standing_out(bed.contributions, main_share)
    for item, edit is_found in found { is_found = is_found or here[item] }
  }

  found
}

// The main items that a sample from a place would pick out, in order.
fn items_covered(place: Contributions, main: [Bool], policy: Policy) -> List<Item> {
  proved require place.wet.size == place.dry.size and main.size == 2 * place.dry.size
  claim every item in result { item < main.size }
  claim every item in 0..main.size {
    result.has(item)
      == (main[item] and can_pick_out(source_of(item), place.during(weather_of(item)), policy))
  }

  here = standing_out(place, policy.main_share)
  var found = List<Item>()
  for item in 0..main.size {
    invariant every done in found { done < item }
    invariant every done in 0..item {
      found.has(done)
        == (main[done] and can_pick_out(source_of(done), place.during(weather_of(done)), policy))
    }

    if not main[item] or not here[item] { continue }
    if amount.is_within(policy.detection_limit, part_of(item, place)) { found.push(item) }
  }

  found
}

fn site_of(station: Station, place: Contributions, main: [Bool], policy: Policy) -> Site {
  proved require place.wet.size == place.dry.size and main.size == 2 * place.dry.size
  claim result.is_accessible == station.is_accessible
  claim every source in 0..place.dry.size {
    every weather: Weather {
      has_item(result.items, source, weather)
        == (main[item_of(source, weather)] and can_pick_out(source, place.during(weather), policy))
    }
  }

  items = items_covered(place, main, policy)
  strength = amount.total(items.map(item => part_of(item, place)))
  Site { is_accessible: station.is_accessible, items, strength }
}

// What's brought to all the beds together.
data Runoff { by_item: List<Amount>, by_source: List<Amount> }

// A source's two kinds of weather are added at each bed. Adding its two items at the end would
// round differently, and change which of two tied sources gets a spare hundredth of a percent.
fn runoff_at(beds: [BedExposure], source_count: Size) -> Runoff {
  claim result.by_item.size == 2 * source_count and result.by_source.size == source_count

  var runoff = Runoff {
    by_item: by_item(source_count, _ => zero),
    by_source: List.filled(source_count, zero),
  }

  for bed in beds {
    for source in 0..source_count {
      (dry, wet) = (bed.contributions.dry[source], bed.contributions.wet[source])
      runoff.by_item[item_of(source, :dry)].add(dry)
      runoff.by_item[item_of(source, :wet)].add(wet)
      runoff.by_source[source].add(dry.plus(wet))
    }
  }

  runoff
}

// Each part's share of the runoff at all the beds, or 0 if there's none.
fn fine_shares_of(runoff: [Amount]) -> List<FinePercent> {
  claim result.size == runoff.size

  exposure.fine_shares(runoff) else List.filled(runoff.size, FinePercent(0))
}

// An item is worth covering whenever it's main, even if its share rounds to nothing.
fn worths_of(main: [Bool], shares: [FinePercent]) -> List<Size> {
  claim result.size == main.size
  claim every item, worth in result {
    worth == if main[item] { max(shares[item].units, 1) } else { 0 }
  }

  List.filled_by(main.size, item => Size(if main[item] { max(shares[item].units, 1) } else { 0 }))
}

// The share of a bed's runoff, in one kind of weather, from the sources that aren't main then.
pub data Remainder { bed: Text, weather: Weather, share: Percent }

// Those that are as large as a main source's share, in the order of the beds.
fn large_remainders(beds: [BedExposure], main: [Bool], main_share: Percent) -> List<Remainder> {
  var found = List<Remainder>()
  for bed in beds {
    for weather in Weather.all {
      shares = exposure.shares(bed.contributions.during(weather)) else continue
      var share = Percent(0)
      for source, its_share in shares {
        if not main[item_of(source, weather)] { share += its_share }
      }

      if share >= main_share { found.push(Remainder { bed: bed.name, weather, share }) }
    }
  }

  found
}

// Both are its share of the runoff at all the beds. One is printed, and the other breaks its ties.
pub data MainSource { source: Size, overall_share: Percent, fine_share: FinePercent }

pub data Survey {
  main_sources: List<MainSource>,  // The largest is first.
  worths: List<Size>,              // What covering each item is worth, which is 0 unless it's main.
  sites: List<Site>,               // Each of the layout's stations, with the items that it covers.
  remainders: List<Remainder>,     // The most exposed bed is first.
}

fn at_stations(estuary: Estuary) -> List<Contributions> {
  claim result.size == estuary.layout.stations.size
  claim every at, station in estuary.layout.stations {
    solution.are_contributions(result[at], estuary.layout, station.reach)
  }

  solution.contributions_at(estuary, estuary.layout.stations.map(station => station.reach))
}

spec fn is_listed(source: Int, main_sources: [MainSource]) -> Bool {
  any main in main_sources { main.source == source }
}

fn list_main(main: [Bool], runoff: [Amount]) -> List<MainSource> {
  proved require main.size == 2 * runoff.size
  claim every source in 0..runoff.size {
    is_listed(source, result) == (main[item_of(source, :dry)] or main[item_of(source, :wet)])
  }

  shares = exposure.shares(runoff) else List.filled(runoff.size, Percent(0))
  fine_shares = fine_shares_of(runoff)
  List
    .filled_by(runoff.size, source => Size(source))
    .filter(source => main[item_of(source, :dry)] or main[item_of(source, :wet)])
    .map(source => MainSource {
      source,
      overall_share: shares[source],
      fine_share: fine_shares[source],
    })
    .sorted_by(listed => (-listed.overall_share, -listed.fine_share))
}

pub fn survey(estuary: Estuary, policy: Policy) -> Survey {
  spec all_beds = exposure.at_beds(estuary)
  claim every source in 0..estuary.layout.sources.size {
    is_listed(source, result.main_sources)
      == (is_main(source, :dry, all_beds, policy.main_share)
        or is_main(source, :wet, all_beds, policy.main_share))
  }

  claim every source in 0..estuary.layout.sources.size {
    every weather: Weather {
      result.needs_cover(source, weather) == is_main(source, weather, all_beds, policy.main_share)
    }
  }

  claim result.sites.size == estuary.layout.stations.size
  claim every at, station in estuary.layout.stations {
    result.sites[at].is_accessible == station.is_accessible
  }

  // A station covers a source just when it can pick it out, in weather in which it's a main one.
  claim every station, place in at_stations(estuary) {
    every source in 0..estuary.layout.sources.size {
      every weather: Weather {
        result.covers(station, source, weather)
          == (is_main(source, weather, all_beds, policy.main_share)
            and can_pick_out(source, place.during(weather), policy))
      }
    }
  }

  source_count = estuary.layout.sources.size
  var beds = exposure.at_beds(estuary)
  main = main_items(beds, source_count, policy.main_share)
  runoff = runoff_at(beds, source_count)
  main_sources = list_main(main, runoff.by_source)
  worths = worths_of(main, fine_shares_of(runoff.by_item))
  exposure.rank(edit beds)
  remainders = large_remainders(beds, main, policy.main_share)

  // The stations come last, so that their contributions and the beds' aren't in memory together.
  places = at_stations(estuary)
  stations = estuary.layout.stations
  sites = List.filled_by(stations.size, at => site_of(stations[at], places[at], main, policy))
  Survey { main_sources, worths, sites, remainders }
}

spec fn Survey.needs_cover(self, source: Int, weather: Weather) -> Bool {
  @worths.get(2 * source + Int(weather)) is some(worth) and worth > 0
}

spec fn Survey.covers(self, station: Int, source: Int, weather: Weather) -> Bool {
  @sites.get(station) is some(site) and has_item(site.items, source, weather)
}

// Returns positions in the layout's list of stations.
pub fn choose_stations(surveyed: Survey, max_stations: Size) -> cover.Choice {
  claim result.sites.size <= max_stations
  claim every station in result.sites { surveyed.sites[station].is_accessible }
  claim every later in 0..result.sites.size {
    every earlier in 0..later { result.sites[earlier] != result.sites[later] }
  }

  // While the lab has a visit to spare, no main source goes unwatched in any weather in which the
  // lab could watch it.
  claim if result.sites.size < max_stations {
    every source: Size {
      every weather: Weather {
        every at, station in surveyed.sites {
          if surveyed.needs_cover(source, weather)
              and station.is_accessible
              and surveyed.covers(at, source, weather) {
            any chosen in result.sites { surveyed.covers(chosen, source, weather) }
          }
        }
      }
    }
  }

  claim if result.is_best {
    cover.is_unbeaten(result.sites, surveyed.sites, surveyed.worths, max_stations)
  }

  // The lab is never sent to a station if a stronger one would lose it no cover.
  claim every station in result.sites {
    cover.is_strongest(station, result.sites, surveyed.sites, surveyed.worths)
  }

  cover.choose(surveyed.sites, surveyed.worths, max_stations)
}

// The chosen stations that cover a source in one kind of weather, or why there are none.
pub type Coverage = covered(List<Size>) | needs_more_stations | only_inaccessible | no_station

spec fn Coverage.holds(
  self,
  source: Int,
  weather: Weather,
  chosen: [Size],
  surveyed: Survey,
) -> Bool {
  is_watched = any at in chosen { surveyed.covers(at, source, weather) }
  is_seen = any at in 0..surveyed.sites.size { surveyed.covers(at, source, weather) }
  is_in_reach = any at, station in surveyed.sites {
    station.is_accessible and surveyed.covers(at, source, weather)
  }

  match self {
    :covered(named) => is_watched and every at: Size {
      named.has(at) == (chosen.has(at) and surveyed.covers(at, source, weather))
    }
    :needs_more_stations => not is_watched and is_in_reach
    :only_inaccessible => not is_watched and not is_in_reach and is_seen
    :no_station => not is_watched and not is_seen
  }
}

fn Survey.coverage(self, source: Size, weather: Weather, chosen: [Size]) -> Coverage {
  claim result.holds(source, weather, chosen, self)

  item = item_of(source, weather)
  covering = chosen.filter(at => @sites[at].items.has(item))
  if not covering.is_empty() { return :covered(covering) }

  able = List.filled_by(@sites.size, at => at).filter(at => @sites[at].items.has(item))
  if able.is_empty() { return :no_station }
  if able.any(at => @sites[at].is_accessible) { :needs_more_stations } else { :only_inaccessible }
}

pub type CoveredBy = whenever_main(Coverage) | differs(ByWeather<Coverage>)

pub fn Survey.covered_by(self, source: Size, chosen: [Size]) -> CoveredBy {
  // One entry never hides a kind of weather in which the source is main and it isn't true.
  claim if result is :whenever_main(entry) {
    every weather: Weather {
      if @needs_cover(source, weather) { entry.holds(source, weather, chosen, self) }
    }
  }

  claim if result is :differs(entries) {
    entries.dry != entries.wet and every weather: Weather {
      @needs_cover(source, weather) and entries.during(weather).holds(source, weather, chosen, self)
    }
  }

  found = by_weather(weather => @coverage(source, weather, chosen))
  if @worths[item_of(source, :dry)] == 0 { return :whenever_main(found.wet) }
  if @worths[item_of(source, :wet)] == 0 or found.dry == found.wet {
    return :whenever_main(found.dry)
  }

  :differs(found)
}
