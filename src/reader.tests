import ./helpers { flows }

const every_kind = """
  link Head sea flow=-0.5/2.5 mixing=4
  estuary salinity=34 decay=1/0.5
  river Avon reach=Head flow=1/2
  measure Fence source="Top Farm" cut=70/12.25 cost=9000
  source "Top Farm" reach=Pool load=1e9/4e10 flow=0/0.5
  bed Head reach=Pool
  station Pier reach=Head access=no
  reach Head volume=2e5
  reach Pool volume=100 decay=3
  """

fn amounts(dry: F64, wet: F64) -> ByWeather<Amount> {
  ByWeather { dry: Amount(dry), wet: Amount(wet) }
}

test "every kind of line is read, in any order" {
  text = each(every_kind, "\u{feff}{every_kind.replace("\n", "\r\n")}")
  expect read_layout(text) == Layout {
    sea_salinity: Amount(34.0),
    reaches: [
      Reach { name: "Head", volume: Amount(2e5), decay: amounts(1.0, 0.5) },
      Reach { name: "Pool", volume: Amount(100.0), decay: amounts(3.0, 3.0) },
    ],
    inflows: [Inflow { reach: 0, flow: flows(1, 2) }, Inflow { reach: 1, flow: flows(0, 0.5) }],
    links: [Link { from: :reach(0), to: :sea, flow: flows(-0.5, 2.5), mixing: flows(4, 4) }],
    sources: [Source { name: "Top Farm", reach: 1, load: amounts(1e9, 4e10) }],
    beds: [Bed { name: "Head", reach: 1 }],
    stations: [Station { name: "Pier", reach: 0, is_accessible: false }],
    measures: [
      Measure { name: "Fence", source: 0, cut: ByWeather { dry: 70, wet: 12.25 }, cost: 9000 },
    ],
  }
}

test "whatever ends a line, the lines are read and numbered the same" (drawn: [(u8, Bool); 9]) {
  endings = ["\n", "\r\n", "\r", "\u{b}", "\u{c}", "\u{85}", "\u{2028}", "\u{2029}"]
  var text = ""
  for at, line in every_kind.lines() {
    (ending, has_comment) = drawn[at]
    text.add("{line}{if has_comment { " # a note" } else { "" }}{endings[ending % 8]}")
  }

  expect read_layout(text) == read_layout(every_kind)
  expect read_layout("{text}pond A") fails Mistake { line: 10, .. }
}

type Pieces = List<u8> where it.size <= 4

test "a name is read whole wherever it stands, and only a comment is left out" (
  drawn: Pieces,
  drawn_comment: u8,
) {
  pieces = ["#", "#2", "é", "/", `"#"`, `" # "`, `"="`, `""`]
  comments = ["", " #", " #2", "\t# it's \"small", "\u{a0}#x=1", "\n#bed A", "\n  #bed A"]
  written = "Head{drawn.map(piece => pieces[piece % 8]).join("")}"
  name = written.replace(`"`, "")
  lines = """
    reach volume=1 NAME
    link NAME sea flow=0 mixing=1
    link flow=0 mixing=1 sea NAME
    river NAME flow=1 reach=NAME
    source NAME load=1 reach=NAME
    bed reach=NAME Lease-NAME
    station NAME access=yes reach=NAME
    measure NAME cut=1 cost=1 source=NAME

    """

  if name == "Head" { return }  // The file already has that reach.
  added = lines.replace("NAME", written).replace("\n", "{comments[drawn_comment % 7]}\n")
  found = read_layout("{every_kind}\n{added}")
  expect found.reaches[2].name == name and found.inflows[2].reach == 2
  expect found.links[1].from == :reach(2) and found.links[2].to == :reach(2)
  expect found.sources[1..] == [Source { name, reach: 2, load: amounts(1.0, 1.0) }]
  expect found.beds[1..] == [Bed { name: "Lease-{name}", reach: 2 }]
  expect found.stations[1..] == [Station { name, reach: 2, is_accessible: true }]
  expect found.measures[1].name == name and found.measures[1].source == 1
}

test "no keyword or value is accepted by dropping a number sign and what follows it" {
  ending = each("#", "#2", "#rough")
  at = each(0..9)
  var lines = every_kind.lines().map(line => "{line}")
  words = lines[at].words().map(word => "{word}")
  for index, word in words {
    if index > 0 and not word.has('=') { continue }
    lines[at] = "{words[..index + 1].join(" ")}{ending} {words[index + 1..].join(" ")}"
    expect read_layout(lines.join("\n")) fails Mistake { line, message }
      and line == at + 1
      and message.contains(ending)
  }
}

// What's wrong with a tenth line.
fn mistake_in(line: Str) -> Text {
  _ = read_layout("{every_kind}\n{line}") catch Mistake(mistake) {
    expect mistake.line == 10
    return mistake.message
  }

  "nothing"
}

test "mistakes in names" {
  expect mistake_in("pond A")
    == `"pond" should be one of estuary, reach, link, river, source, bed, station, measure`
  expect mistake_in("estuary salinity=1 decay=1") == "there can only be one estuary line"
  expect mistake_in("reach sea volume=1") == `a reach can't be named "sea"`
  expect mistake_in("station Pier reach=Pool access=yes")
    == `there's already a station "Pier", on line 7`
  expect mistake_in("bed Long Bank reach=Head") == "a bed has one name, in quotes if it has spaces"
  expect mistake_in("bed A reach=head") == `there's no reach "head"`
  expect mistake_in("link Head flow=0 mixing=1")
    == "a link has two names, in quotes if they have spaces"
  expect mistake_in("link sea sea flow=0 mixing=1") == `a link can't join "sea" to itself`
}

test "mistakes in fields" {
  expect mistake_in("station A reach=Head") == "this station line needs access="
  expect mistake_in("station A reach=Head access=y") == "access=y should be yes or no"
  expect mistake_in("reach A volume=1 decai=2") == "decai= isn't a field of reach lines"
  expect mistake_in("reach A volume=1/2") == "volume=1/2 should be a number from 0 to 1e50"
}

test "a source is controllable unless it says that it isn't" {
  (field, is_controllable) =
    each(("", true), ("controllable=yes", true), ("controllable=no", false))
  expect read_layout("{every_kind}\nsource A {field} reach=Head load=1").sources[1]
    == Source { name: "A", reach: 0, load: amounts(1.0, 1.0), is_controllable }
}

test "controllable is one yes or no, and only a source has it" {
  value = each("", "No", "n", "false", "0", "no/yes", "no/no", "no#2")
  expect mistake_in("source A reach=Head load=1 controllable={value}")
    == "controllable={value} should be yes or no"
  expect mistake_in("river A reach=Head flow=1 controllable=no")
    == "controllable= isn't a field of river lines"
}

test "a load has to be a finite number that isn't negative" {
  load = each("-1", "1/-1", "nan", "inf", "1e999", "2e50", "", "1/", "1/2/3", "1,000")
  expect mistake_in("source A reach=Head load={load}")
    == "load={load} should be a number from 0 to 1e50, or two of them as DRY/WET"
}

test "a flow is never rounded, and only a link's can be negative" {
  flow = each("-1", "0.0000000001", "9.1e9")
  message =
    "{flow} should be a number from 0 to 9e9 with at most 9 decimals, or two of them as DRY/WET"
  expect mistake_in("river A reach=Head flow={flow}") == "flow={message}"
  expect mistake_in("link Head Pool flow=-1 mixing={flow}") == "mixing={message}"
}

test "a link's flow is limited in both directions" {
  flow = each("9000000000.000000001", "-9000000000.000000001")
  expect mistake_in("link Head Pool flow={flow} mixing=0").starts_with("flow={flow} should be")
  expect mistake_in("link Head Pool flow=9e9/-9e9 mixing=0") == "nothing"
}

test "a measure needs a new name, a known source and all three fields" {
  expect mistake_in(`measure Fence source="Top Farm" cut=1 cost=1`)
    == `there's already a measure "Fence", on line 4`
  expect mistake_in("measure A source=Avon cut=1 cost=1") == `there's no source "Avon"`
  expect mistake_in("measure A cut=1 cost=1") == "this measure line needs source="
  expect mistake_in(`measure A source="Top Farm" cost=1`) == "this measure line needs cut="
  expect mistake_in(`measure A source="Top Farm" cut=1`) == "this measure line needs cost="
}

test "a cut is a percentage, and is never rounded" {
  cut = each("-0.01", "100.01", "50/100.01", "12.345", "50%", "nan", "", "1/", "1/2/3")
  expect mistake_in("measure A source=\"Top Farm\" cut={cut} cost=1")
    == "cut={cut} should be a percentage from 0 to 100 with at most 2 decimals, "
      + "or two of them as DRY/WET"
}

test "a cost is one whole number, from 0 to 1e12" {
  cost = each("-1", "0.5", "1000000000001", "999999999999.00001", "1e30", "1/2", "1,000", "")
  expect mistake_in("measure A source=\"Top Farm\" cut=1 cost={cost}")
    == "cost={cost} should be a whole number from 0 to 1e12"
}

test "cuts and costs are accepted up to the ends of their ranges" {
  (written, cost) = each(("0", 0), ("2.5e5", 250_000), ("1e12", 1_000_000_000_000))
  found = read_layout("{every_kind}\nmeasure A source=\"Top Farm\" cut=0/100 cost={written}")
  expect found.measures[1]
    == Measure { name: "A", source: 0, cut: ByWeather { dry: 0, wet: 100 }, cost }
}

expect read_layout("") fails Missing { keyword: "estuary" }
expect read_layout("estuary salinity=35 decay=0") fails Missing { keyword: "reach" }
