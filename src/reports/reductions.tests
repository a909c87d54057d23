// Reads back the report of `reductions`, and its refusals, on generated estuaries.
import random
import ../amount { Amount }
import ../estuary { Estuary }
import ../helpers { random_file, with_wildlife }
import ../layout { Layout }
import ../notation { number }
import ../read_back { hundredths, position, rows_under, shows, value_of }
import ../refusals
import ../report
import ../solution
import ../weather { Weather, by_weather }

fn check_printed_cuts(drawn: Estuary, limit: u8, is_targeted: Bool) {
  text = report.reductions(drawn, Amount(F64(limit)))
  column = if is_targeted { 2 } else { 1 }
  var reduced = copy drawn.layout
  for row in rows_under("Source", text).first_items(reduced.sources.size) {
    edit source = reduced.sources[position(row[0])]
    kept = Amount(F64(10_000 - hundredths(row[column])) / 10_000.0)
    source.load = by_weather(weather => source.load.during(weather).times(kept))
  }

  after = by_weather(weather => solution.runoff(Estuary(reduced), weather))
  for bed in reduced.beds {
    expect max(after.dry[bed.reach].value, after.wet[bed.reach].value) <= F64(limit) * 1.000000001
  }

  for row in rows_under("Bed ", text) {
    weather = Weather.from_name(row[1]) else panic("a row names its weather")
    expect shows(row[2 + column], after.during(weather)[reduced.beds[position(row[0])].reach].value)
  }
}

// Each bed and weather that the printed refusal names, with its level, or none if the limit is met.
fn refused_levels(drawn: Estuary, limit: F64) -> Map<Text, Text> {
  var levels = Map<Text, Text>()
  _ = report.reductions(drawn, Amount(limit)) catch unmet {
    for message in refusals.refuse_limit(unmet).messages {
      words = message.words().list()
      levels["{words[5]} {words[12]}"] = words[words.size - 4]
    }

    ""
  }

  levels
}

// The number before this one, among those that the reports can print.
fn number_before(shown: Str) -> F64 {
  if shown == "0.01" { return 0.00999 }
  if shown == "1.00e+07" { return 9_999_999.99 }
  (digits, power) = shown.cut('e')
  some(written) = power else return F64.from_decimal(hundredths(digits) - 1, -2)
  exponent = written.to_int() else panic("an exponent is whole")
  if digits == "1.00" { return F64.from_decimal(999, exponent - 3) }
  F64.from_decimal(hundredths(digits) - 1, exponent - 2)
}

test "with the printed cuts made and the estuary solved again, every bed is within the limit" (
  seed: u32,
  limit: u8,
  is_targeted: Bool,
) {
  check_printed_cuts(refusals.read_estuary(random_file(seed)), limit, is_targeted)
}

test "wildlife is never cut, and a limit is refused for just the beds that it fouls alone" (
  seed: u32,
  is_wild: [Bool; 6],
  limit: u8,
) {
  drawn = with_wildlife(seed, is_wild)
  wild = drawn.layout.sources.filter(source => is_wild[position(source.name)])
  var fouled = List<Text>()
  for weather in Weather.all {
    levels = solution.runoff(Estuary(Layout { ..drawn.layout, sources: wild }), weather)
    for bed in drawn.layout.beds {
      if levels[bed.reach].value > F64(limit) * 1.000000001 { fouled.push("{bed.name} {weather}") }
    }
  }

  text = report.reductions(drawn, Amount(F64(limit))) catch unmet {
    expect unmet.obstacles.map(named => "{named.bed} {named.weather}").sorted() == fouled.sorted()
    expect not fouled.is_empty()
    return
  }

  expect fouled.is_empty()
  for row in rows_under("Source", text).first_items(drawn.layout.sources.size) {
    if is_wild[position(row[0])] { expect row[1..] == ["0.00%", "0.00%"] }
  }

  check_printed_cuts(drawn, limit, each(false, true))
}

test "each level in a refusal is the least that's met there, and the highest is met everywhere" (
  seed: u32,
  is_wild: [Bool; 6],
) {
  var rng = random.new(~seed), layout = copy with_wildlife(seed, is_wild).layout
  scale = Amount([1e-320, 1e-300, 1e-5, 1e-3, 1.0, 1.0, 1e4, 1e5, 1e37][rng.below(9)])
  for edit source in layout.sources {
    source.load = by_weather(weather => source.load.during(weather).times(scale))
  }

  drawn = Estuary(layout)
  levels = refused_levels(drawn, scale.value * F64(rng.below(3)))
  for place, shown in levels {
    expect shown == number(Amount(value_of(shown)))
    expect not refused_levels(drawn, value_of(shown)).has(place)

    // The very smallest floats are further apart than the printed numbers are.
    lower = min(number_before(shown), value_of(shown).nextafter(0.0))
    expect refused_levels(drawn, lower).has(place)
  }

  if levels.values().map(shown => value_of(shown)).max() is some(highest) {
    expect refused_levels(drawn, highest).is_empty()
  }
}

test "saying that every source is controllable changes no reduction" (seed: u32, limit: u8) {
  expect report.reductions(with_wildlife(seed, [false; 6]), Amount(F64(limit)))
    == report.reductions(refusals.read_estuary(random_file(seed)), Amount(F64(limit)))
}
