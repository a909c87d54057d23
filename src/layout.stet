// An estuary as the staff describe it. A `reach` field is a position in the list of reaches.
import ./amount { Amount }
import ./percent { Cut }
import ./weather { ByWeather }

// In m³/s. It's an exact decimal, so that flows of 0.1 and 0.2 balance one of 0.3.
pub type Flow = Decimal(9)

pub data Reach {
  name: Text,
  volume: Amount,            // m³
  decay: ByWeather<Amount>,  // per day
}

// Fresh water, from a river or a source.
pub data Inflow { reach: Size, flow: ByWeather<Flow> }

pub type Place = reach(Size) | sea

pub data Link {
  from: Place,
  to: Place,
  flow: ByWeather<Flow>,    // It's negative when the water runs from `to` to `from`.
  mixing: ByWeather<Flow>,  // The tide moves this much each way.
}

pub data Source {
  name: Text,
  reach: Size,
  load: ByWeather<Amount>,       // organisms per day
  is_controllable: Bool = true,  // False if nobody can be told to cut it, as with wildfowl.
}

pub data Bed { name: Text, reach: Size }
pub data Station { name: Text, reach: Size, is_accessible: Bool }

pub type Cost = Int where 0 <= it <= 1_000_000_000_000

// A project that removes part of a source's load. `source` is a position in the list of sources.
pub data Measure { name: Text, source: Size, cut: ByWeather<Cut>, cost: Cost }

pub data Layout {
  sea_salinity: Amount,
  reaches: List<Reach> = [],
  inflows: List<Inflow> = [],
  links: List<Link> = [],
  sources: List<Source> = [],
  beds: List<Bed> = [],
  stations: List<Station> = [],
  measures: List<Measure> = [],
}
