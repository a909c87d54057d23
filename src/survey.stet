// Solves an estuary at its beds and its stations, to find which main sources each station covers.
import ./amount { Amount }
import ./cover { Site }
import ./estuary { Estuary }
import ./exposure
import ./items { Item, has_item, item_of, part_of, source_of, weather_of }
import ./layout { Station }
import ./main_sources { MainSource, is_listed, is_main, standing_out, stands_out }
import ./percent { Percent }
import ./remainders { Remainder, large_remainders }
import ./solution { Contributions }
import ./weather { Weather }

pub data Policy {
  main_share: Percent,      // A source stands out at a place if it has at least this share there.
  detection_limit: Amount,  // A station can't see a source that contributes less than this.
}

pub data Survey {
  main_sources: List<MainSource>,  // The largest is first.
  worths: List<Size>,              // What covering each item is worth, which is 0 unless it's main.
  sites: List<Site>,               // Each of the layout's stations, with the items that it covers.
  remainders: List<Remainder>,     // The most exposed bed is first.
}

pub spec fn Survey.needs_cover(self, source: Int, weather: Weather) -> Bool {
  @worths.get(2 * source + Int(weather)) is some(worth) and worth > 0
}

pub spec fn Survey.covers(self, station: Int, source: Int, weather: Weather) -> Bool {
  @sites.get(station) is some(site) and has_item(site.items, source, weather)
}

spec fn can_pick_out(source: Int, parts: [Amount], policy: Policy) -> Bool {
  stands_out(source, parts, policy.main_share)
    and parts.get(source) is some(part)
    and part.value * 1.000000001 >= policy.detection_limit.value
}

// The main items that a sample from a place would pick out, in order.
fn items_covered(place: Contributions, main: [Bool], policy: Policy) -> List<Item> {
  proved require place.wet.size == place.dry.size and main.size == 2 * place.dry.size
  claim every item in result { item < main.size }
  claim every item in 0..main.size {
    result.has(item)
      == (main[item] and can_pick_out(source_of(item), place.during(weather_of(item)), policy))
  }

  here = standing_out(place, policy.main_share)
  var found = List<Item>()
  for item in 0..main.size {
    invariant every done in found { done < item }
    invariant every done in 0..item {
      found.has(done)
        == (main[done] and can_pick_out(source_of(done), place.during(weather_of(done)), policy))
    }

    if not main[item] or not here[item] { continue }
    if amount.is_within(policy.detection_limit, part_of(item, place)) { found.push(item) }
  }

  found
}

fn site_of(station: Station, place: Contributions, main: [Bool], policy: Policy) -> Site {
  proved require place.wet.size == place.dry.size and main.size == 2 * place.dry.size
  claim result.is_accessible == station.is_accessible
  claim every source in 0..place.dry.size {
    every weather: Weather {
      has_item(result.items, source, weather)
        == (main[item_of(source, weather)] and can_pick_out(source, place.during(weather), policy))
    }
  }

  items = items_covered(place, main, policy)
  strength = amount.total(items.map(item => part_of(item, place)))
  Site { is_accessible: station.is_accessible, items, strength }
}

fn at_stations(estuary: Estuary) -> List<Contributions> {
  claim result.size == estuary.layout.stations.size
  claim every at, station in estuary.layout.stations {
    solution.are_contributions(result[at], estuary.layout, station.reach)
  }

  solution.contributions_at(estuary, estuary.layout.stations.map(station => station.reach))
}

pub fn Survey.new(estuary: Estuary, policy: Policy) -> Survey {
  spec all_beds = exposure.at_beds(estuary)
  claim every source in 0..estuary.layout.sources.size {
    is_listed(source, result.main_sources)
      == (is_main(source, :dry, all_beds, policy.main_share)
        or is_main(source, :wet, all_beds, policy.main_share))
  }

  claim every source in 0..estuary.layout.sources.size {
    every weather: Weather {
      result.needs_cover(source, weather) == is_main(source, weather, all_beds, policy.main_share)
    }
  }

  claim result.sites.size == estuary.layout.stations.size
  claim every at, station in estuary.layout.stations {
    result.sites[at].is_accessible == station.is_accessible
  }

  // A station covers a source just when it can pick it out, in weather in which it's a main one.
  claim every station, place in at_stations(estuary) {
    every source in 0..estuary.layout.sources.size {
      every weather: Weather {
        result.covers(station, source, weather)
          == (is_main(source, weather, all_beds, policy.main_share)
            and can_pick_out(source, place.during(weather), policy))
      }
    }
  }

  source_count = estuary.layout.sources.size
  var beds = exposure.at_beds(estuary)
  main = main_sources.main_items(beds, source_count, policy.main_share)
  runoff = main_sources.runoff_at(beds, source_count)
  listed = main_sources.list_main(main, runoff.by_source)
  worths = main_sources.worths_of(main, main_sources.fine_shares_of(runoff.by_item))
  exposure.rank(edit beds)
  remainders = large_remainders(beds, main, policy.main_share)

  // The stations come last, so that their contributions and the beds' aren't in memory together.
  places = at_stations(estuary)
  stations = estuary.layout.stations
  sites = List.filled_by(stations.size, at => site_of(stations[at], places[at], main, policy))
  Survey { main_sources: listed, worths, sites, remainders }
}
