fn shares_text(parts: [F64]) -> Text {
  found = shares(parts.map(part => Amount(part))) else return "none"
  found.map(share => "{share}").join(" ")
}

expect shares_text([1.0, 1.0, 1.0]) == "33.34 33.33 33.33"
expect shares_text([0.0, 1.0, 2.0]) == "0.00 33.33 66.67"
expect shares_text([5e-324, 0.0]) == "100.00 0.00"
expect shares_text([5e-324, 1e300, 1e300]) == "0.00 50.00 50.00"
expect shares_text([0.0, 0.0]) == "none"
expect shares_text([]) == "none"

test "many equal sources still total one hundred percent" {
  found = shares(List.filled(30_000, Amount(1.0))) else panic("there's runoff")
  expect found.sum() == 100
}

test "a share is within a hundredth of a percent of the true one" (sizes: List<u32>) {
  parts = sizes.map(size => Amount(F64(size) / 7.0))
  found = shares(parts) else return
  for at, part in parts {
    expect (F64(found[at]) - 100.0 * part.value / amount.total(parts).value).abs() < 0.01 + 1e-9
  }
}

test "shares are fair at every scale, and a smaller part never has a larger one" (
  drawn: List<(u16, u8)>,
  scale: u16,
) {
  parts = drawn.map(
    ((digits, shift)) => Amount(F64(digits).ldexp(Int(scale) % 2000 + Int(shift) % 20 - 1074))
  )
  found = shares(parts) else return
  for at, part in parts {
    expect (F64(found[at]) - 100.0 * part.over(amount.total(parts)).value).abs() < 0.01 + 1e-9
    for other_at, other in parts {
      if part.value < other.value { expect found[at] <= found[other_at] }
    }
  }
}

test "beds are ranked by their worse weather, and ties keep their order" {
  var beds = [
    ("a", 5.0, 5.0),
    ("b", 0.0, 0.0),
    ("c", 9.0, 0.0),
    ("d", 1.0, 9.0),
    ("e", 0.0, 6.0),
  ].map(((name, dry, wet)) => BedExposure(name, ByWeather {
    dry: [Amount(dry)],
    wet: [Amount(wet)],
  }))

  rank(edit beds)
  expect beds.map(bed => bed.name).join("") == "cdeab"
}

// Which of two beds is ranked first.
fn first_of(a: F64, b: F64) -> Text {
  var beds = [("a", a), ("b", b)].map(((name, level)) => {
    BedExposure(name, by_weather(_ => [Amount(level)]))
  })

  rank(edit beds)
  beds[0].name
}

test "beds only tie if they're within a billionth and are printed the same" {
  expect first_of(100.0, 100.00000009) == "a"
  expect first_of(100.0, 100.00000011) == "b"
  expect first_of(15.624999999, 15.625000001) == "b"
}
