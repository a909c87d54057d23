// Which sources matter at the beds, and what it's worth to cover them. A list named `main` has a
// Bool for each item.
import ./amount { Amount, zero }
import ./exposure { BedExposure }
import ./items { by_item, item_of, source_of, weather_of }
import ./percent { FinePercent, Percent }
import ./solution { Contributions }
import ./weather { Weather, by_weather }

pub spec fn stands_out(source: Int, parts: [Amount], main_share: Percent) -> Bool {
  exposure.shares(parts) returns _
    and exposure.shares(parts) is some(shares)
    and shares.get(source) is some(share)
    and share >= main_share
}

pub spec fn is_main(
  source: Int,
  weather: Weather,
  beds: [BedExposure],
  main_share: Percent,
) -> Bool {
  any bed in beds {
    stands_out(source, bed.contributions.during(weather), main_share)
  }
}

// For each item, whether its source has at least that share of a place's runoff in its weather.
pub fn standing_out(place: Contributions, main_share: Percent) -> List<Bool> {
  claim result.size == 2 * place.dry.size
  claim every item in 0..result.size {
    result[item] == stands_out(source_of(item), place.during(weather_of(item)), main_share)
  }

  shares = by_weather(weather => exposure.shares(place.during(weather)))
  by_item(place.dry.size, item => {
    shares.during(weather_of(item)) is some(all) and all[source_of(item)] >= main_share
  })
}

// For each item, whether it stands out at some bed.
pub fn main_items(beds: [BedExposure], source_count: Size, main_share: Percent) -> List<Bool> {
  claim result.size == 2 * source_count
  claim every source in 0..source_count {
    every weather: Weather {
      result[item_of(source, weather)] == is_main(source, weather, beds, main_share)
    }
  }

  var found = by_item(source_count, _ => false)
  for at, bed in beds {
    invariant found.size == 2 * source_count and every item, is_found in found {
      is_found == is_main(source_of(item), weather_of(item), beds[..at], main_share)
    }

    here = standing_out(bed.contributions, main_share)
    for item, edit is_found in found { is_found = is_found or here[item] }
  }

  found
}

// What's brought to all the beds together.
pub data Runoff { by_item: List<Amount>, by_source: List<Amount> }

// A source's two kinds of weather are added at each bed. Adding its two items at the end would
// round differently, and change which of two tied sources gets a spare hundredth of a percent.
pub fn runoff_at(beds: [BedExposure], source_count: Size) -> Runoff {
  claim result.by_item.size == 2 * source_count and result.by_source.size == source_count

  var runoff = Runoff {
    by_item: by_item(source_count, _ => zero),
    by_source: List.filled(source_count, zero),
  }

  for bed in beds {
    for source in 0..source_count {
      (dry, wet) = (bed.contributions.dry[source], bed.contributions.wet[source])
      runoff.by_item[item_of(source, :dry)].add(dry)
      runoff.by_item[item_of(source, :wet)].add(wet)
      runoff.by_source[source].add(dry.plus(wet))
    }
  }

  runoff
}

// Each part's share of the runoff at all the beds, or 0 if there's none.
pub fn fine_shares_of(runoff: [Amount]) -> List<FinePercent> {
  claim result.size == runoff.size

  exposure.fine_shares(runoff) else List.filled(runoff.size, FinePercent(0))
}

// An item is worth covering whenever it's main, even if its share rounds to nothing.
pub fn worths_of(main: [Bool], shares: [FinePercent]) -> List<Size> {
  claim result.size == main.size
  claim every item, worth in result {
    worth == if main[item] { max(shares[item].units, 1) } else { 0 }
  }

  List.filled_by(main.size, item => Size(if main[item] { max(shares[item].units, 1) } else { 0 }))
}

// Both are its share of the runoff at all the beds. One is printed, and the other breaks its ties.
pub data MainSource { source: Size, overall_share: Percent, fine_share: FinePercent }

pub spec fn is_listed(source: Int, main_sources: [MainSource]) -> Bool {
  any main in main_sources { main.source == source }
}

pub fn list_main(main: [Bool], runoff: [Amount]) -> List<MainSource> {
  proved require main.size == 2 * runoff.size
  claim every source in 0..runoff.size {
    is_listed(source, result) == (main[item_of(source, :dry)] or main[item_of(source, :wet)])
  }

  shares = exposure.shares(runoff) else List.filled(runoff.size, Percent(0))
  fine_shares = fine_shares_of(runoff)
  List
    .filled_by(runoff.size, source => Size(source))
    .filter(source => main[item_of(source, :dry)] or main[item_of(source, :wet)])
    .map(source => MainSource {
      source,
      overall_share: shares[source],
      fine_share: fine_shares[source],
    })
    .sorted_by(listed => (-listed.overall_share, -listed.fine_share))
}
