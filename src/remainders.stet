// The last table of `stations`, which points out where many small sources add up.
import ./exposure { BedExposure }
import ./items { item_of }
import ./percent { Percent }
import ./weather { Weather }

// The share of a bed's runoff, in one kind of weather, from the sources that aren't main then.
pub data Remainder { bed: Text, weather: Weather, share: Percent }

// Those that are as large as a main source's share, in the order of the beds.
pub fn large_remainders(beds: [BedExposure], main: [Bool], main_share: Percent) -> List<Remainder> {
  var found = List<Remainder>()
  for bed in beds {
    for weather in Weather.all {
      shares = exposure.shares(bed.contributions.during(weather)) else continue
      var share = Percent(0)
      for source, its_share in shares {
        if not main[item_of(source, weather)] { share += its_share }
      }

      if share >= main_share { found.push(Remainder { bed: bed.name, weather, share }) }
    }
  }

  found
}
