// An item is one source in one kind of weather. It's what can be main, and what a station covers.
// Items are numbered, so that a list can have an entry for each. A source's two are side by side.
import ./amount { Amount }
import ./solution { Contributions }
import ./weather { Weather }

pub type Item = Size

pub fn item_of(source: Size, weather: Weather) -> Item { 2 * source + Int(weather) }

pub fn source_of(item: Item) -> Size { item / 2 }

pub fn weather_of(item: Item) -> Weather {
  if item % 2 == 0 { :dry } else { :wet }
}

// What the item's source brings to a place, in its weather.
pub fn part_of(item: Item, place: Contributions) -> Amount {
  place.during(weather_of(item))[source_of(item)]
}

pub fn by_item<T>(source_count: Size, make: fn(Item) -> T) -> List<T> {
  List.filled_by(2 * source_count, item => make(item))
}

// Unlike `item_of` this can't overflow, so a claim can use it for every source.
pub spec fn has_item(items: [Item], source: Int, weather: Weather) -> Bool {
  any item in items { item == 2 * source + Int(weather) }
}

expect by_item(2, item => (source_of(item), weather_of(item)))
  == [(0, :dry), (0, :wet), (1, :dry), (1, :wet)]

expect by_item(2, item => item_of(source_of(item), weather_of(item))) == [0, 1, 2, 3]
