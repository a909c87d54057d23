// The messages for a file or a limit that's refused.
import ./amount { Amount }
import ./estuary { Estuary, Imbalance, Isolation, Refusal }
import ./layout { Flow }
import ./notation { number }
import ./obstacles { Obstacle, Unattainable }
import ./reader { Missing }
import ./statement { Mistake }

pub data Refused { messages: List<Text> }

// The size of a surplus or a shortfall, which may be too large for a Flow.
fn flow_text(units: i128) -> Text {
  size = if units < 0 { -units } else { units }
  one: Flow = 1
  "{size / one.units}.{Int(size % one.units).zero_pad(Flow.places)}".without_trailing_zeros()
}

fn describe_missing(missing: Missing) -> Text { "the file has no {missing.keyword} line" }

fn describe_imbalance(imbalance: Imbalance) -> Text {
  direction = if imbalance.surplus > 0 { "enters than leaves" } else { "leaves than enters" }
  "reach \"{imbalance.reach}\" doesn't balance in {imbalance.weather.name} weather: "
    + "{flow_text(imbalance.surplus)} m³/s more {direction}"
}

fn describe_isolation(isolation: Isolation) -> Text {
  "reach \"{isolation.reach}\" has no flow or mixing that leads to the sea "
    + "in {isolation.weather.name} weather"
}

fn describe_obstacle(obstacle: Obstacle, limit: Amount) -> Text {
  "no cuts can bring bed \"{obstacle.bed}\" within the limit of {limit.value} "
    + "in {obstacle.weather.name} weather: "
    + "sources that aren't controllable bring {number(obstacle.level)} on their own"
}

pub fn refuse_limit(unmet: Unattainable) -> Refused {
  Refused { messages: unmet.obstacles.map(obstacle => describe_obstacle(obstacle, unmet.limit)) }
}

pub fn read_estuary(text: Str) -> Estuary {
  Estuary(reader.read_layout(text)) catch failure {
    messages: List<Text> = match failure {
      Mistake(mistake) => ["line {mistake.line}: {mistake.message}"]
      Missing(missing) => [describe_missing(missing)]
      Refusal(:unbalanced(imbalances)) => imbalances.map(describe_imbalance)
      Refusal(:cut_off(isolations)) => isolations.map(describe_isolation)
    }

    fail Refused { messages }
  }
}

// The same, for the reports that need beds and sources.
pub fn read_complete_estuary(text: Str) -> Estuary {
  loaded = read_estuary(text)
  reader.check_complete(loaded.layout) catch missing {
    fail Refused { messages: [describe_missing(missing)] }
  }

  loaded
}

expect [i128(1), -500_000_000, 10_000_000_000, 18_000_000_000_000_000_000].map(flow_text).join(" ")
  == "0.000000001 0.5 10 18000000000"
