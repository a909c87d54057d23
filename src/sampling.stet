// Chooses which stations to visit, to watch the main sources.
import ./cover { Choice }
import ./survey { Survey }
import ./weather { Weather }

// Returns positions in the layout's list of stations.
pub fn choose_stations(surveyed: Survey, max_stations: Size) -> Choice {
  claim result.sites.size <= max_stations
  claim every station in result.sites { surveyed.sites[station].is_accessible }
  claim every later in 0..result.sites.size {
    every earlier in 0..later { result.sites[earlier] != result.sites[later] }
  }

  // While the lab has a visit to spare, no main source goes unwatched in any weather in which the
  // lab could watch it.
  claim if result.sites.size < max_stations {
    every source: Size {
      every weather: Weather {
        every at, station in surveyed.sites {
          if surveyed.needs_cover(source, weather)
              and station.is_accessible
              and surveyed.covers(at, source, weather) {
            any chosen in result.sites { surveyed.covers(chosen, source, weather) }
          }
        }
      }
    }
  }

  claim if result.is_best {
    cover.is_unbeaten(result.sites, surveyed.sites, surveyed.worths, max_stations)
  }

  // The lab is never sent to a station if a stronger one would lose it no cover.
  claim every station in result.sites {
    cover.is_strongest(station, result.sites, surveyed.sites, surveyed.worths)
  }

  cover.choose(surveyed.sites, surveyed.worths, max_stations)
}
