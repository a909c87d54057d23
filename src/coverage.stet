// Explains a choice of stations: which of them cover each main source, or why none does.
import ./items { item_of }
import ./survey { Survey }
import ./weather { ByWeather, Weather, by_weather }

// The chosen stations that cover a source in one kind of weather, or why there are none.
pub type Coverage = covered(List<Size>) | needs_more_stations | only_inaccessible | no_station

spec fn Coverage.holds(
  self,
  source: Int,
  weather: Weather,
  chosen: [Size],
  surveyed: Survey,
) -> Bool {
  is_watched = any at in chosen { surveyed.covers(at, source, weather) }
  is_seen = any at in 0..surveyed.sites.size { surveyed.covers(at, source, weather) }
  is_in_reach = any at, station in surveyed.sites {
    station.is_accessible and surveyed.covers(at, source, weather)
  }

  match self {
    :covered(named) => is_watched and every at: Size {
      named.has(at) == (chosen.has(at) and surveyed.covers(at, source, weather))
    }
    :needs_more_stations => not is_watched and is_in_reach
    :only_inaccessible => not is_watched and not is_in_reach and is_seen
    :no_station => not is_watched and not is_seen
  }
}

fn coverage_of(source: Size, weather: Weather, chosen: [Size], surveyed: Survey) -> Coverage {
  claim result.holds(source, weather, chosen, surveyed)

  (sites, item) = (surveyed.sites, item_of(source, weather))
  covering = chosen.filter(at => sites[at].items.has(item))
  if not covering.is_empty() { return :covered(covering) }

  able = List.filled_by(sites.size, at => at).filter(at => sites[at].items.has(item))
  if able.is_empty() { return :no_station }
  if able.any(at => sites[at].is_accessible) { :needs_more_stations } else { :only_inaccessible }
}

pub type CoveredBy = whenever_main(Coverage) | differs(ByWeather<Coverage>)

pub fn covered_by(source: Size, chosen: [Size], surveyed: Survey) -> CoveredBy {
  // One entry never hides a kind of weather in which the source is main and it isn't true.
  claim if result is :whenever_main(entry) {
    every weather: Weather {
      if surveyed.needs_cover(source, weather) { entry.holds(source, weather, chosen, surveyed) }
    }
  }

  claim if result is :differs(entries) {
    entries.dry != entries.wet and every weather: Weather {
      surveyed.needs_cover(source, weather)
        and entries.during(weather).holds(source, weather, chosen, surveyed)
    }
  }

  found = by_weather(weather => coverage_of(source, weather, chosen, surveyed))
  if surveyed.worths[item_of(source, :dry)] == 0 { return :whenever_main(found.wet) }
  if surveyed.worths[item_of(source, :wet)] == 0 or found.dry == found.wet {
    return :whenever_main(found.dry)
  }

  :differs(found)
}
