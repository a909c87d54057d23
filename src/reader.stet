// Reads an estuary file, whose format is in README.md. Its lines can be in any order.
import ./amount { Amount }
import ./layout { Bed, Cost, Flow, Inflow, Layout, Link, Measure, Place, Reach, Source, Station }
import ./percent { Cut, Percent }
import ./statement { Mistake, Statement }
import ./weather { ByWeather }

const sea_name = "sea"

type Keyword = estuary | reach | link | river | source | bed | station | measure

// The file lacks a kind of line that's needed.
pub data Missing { keyword: Text }

// Reads a field such as `2/9`, or `2` if the weather makes no difference.
fn take_pair<T: Copy + Owned>(
  edit statement: Statement,
  field: Str,
  expected: Str,
  parse: fn(Str) -> T?,
) -> ByWeather<T> {
  text = statement.take_field(field)
  (dry_text, wet_text) = text.cut('/')
  (some(dry), some(wet)) = (parse(dry_text), parse(wet_text else dry_text))
    else fail statement.mistake("{field}={text} should be {expected}, or two of them as DRY/WET")
  ByWeather { dry, wet }
}

// No real quantity comes near the upper limit, which keeps the solver's products from overflowing.
fn parse_amount(text: Str) -> Amount? {
  number = try text.to_float()
  if number <= 1e50 { Amount.of(number) } else { none }
}

fn take_amount(edit statement: Statement, field: Str) -> Amount {
  text = statement.take_field(field)
  parse_amount(text) else fail statement.mistake("{field}={text} should be a number from 0 to 1e50")
}

fn take_amounts(edit statement: Statement, field: Str) -> ByWeather<Amount> {
  take_pair(edit statement, field, "a number from 0 to 1e50", parse_amount)
}

fn take_flows(edit statement: Statement, field: Str) -> ByWeather<Flow> {
  take_pair(edit statement, field, "a number from 0 to 9e9 with at most 9 decimals", text => {
    flow = try Flow.read(text)
    if 0 <= flow <= 9_000_000_000 { flow } else { none }
  })
}

fn take_signed_flows(edit statement: Statement, field: Str) -> ByWeather<Flow> {
  take_pair(edit statement, field, "a number from -9e9 to 9e9 with at most 9 decimals", text => {
    flow = try Flow.read(text)
    if -9_000_000_000 <= flow <= 9_000_000_000 { flow } else { none }
  })
}

fn take_cuts(edit statement: Statement, field: Str) -> ByWeather<Cut> {
  take_pair(edit statement, field, "a percentage from 0 to 100 with at most 2 decimals", text => {
    Cut.of(try Percent.read(text))
  })
}

fn take_yes_or_no(edit statement: Statement, field: Str) -> Bool {
  text = statement.take_field(field)
  if text is not "yes" | "no" { fail statement.mistake("{field}={text} should be yes or no") }
  text == "yes"
}

type WholeNumber = Decimal(0)

// Accepts an exponent, as in 2.5e5, but never rounds.
pub fn parse_whole(text: Str) -> Int? { WholeNumber.read(text)?.units }

fn parse_cost(text: Str) -> Cost? { Cost.of(try parse_whole(text)) }

fn take_cost(edit statement: Statement, field: Str) -> Cost {
  text = statement.take_field(field)
  parse_cost(text)
    else fail statement.mistake("{field}={text} should be a whole number from 0 to 1e12")
}

type Reader {
  layout: Layout,
  usual_decay: ByWeather<Amount>,
  reach_by_name: Map<Text, Size> = Map(),
  source_by_name: Map<Text, Size> = Map(),
  line_by_name: Map<(Text, Text), Int> = Map(),  // The key is a keyword and a name.
}

// Starts from the file's `estuary` line.
fn Reader.new(take statement: Statement) -> Reader {
  if not statement.names.is_empty() { fail statement.mistake("the estuary line takes only fields") }
  sea_salinity = take_amount(edit statement, "salinity")
  usual_decay = take_amounts(edit statement, "decay")
  statement.finish()
  Reader { layout: Layout { sea_salinity }, usual_decay }
}

fn Reader.new_name(edit self, statement: Statement) -> Text {
  keyword = statement.keyword
  [name] = statement.names
    else fail statement.mistake("a {keyword} has one name, in quotes if it has spaces")
  if @line_by_name.get((keyword, name)) is some(line) {
    fail statement.mistake("there's already a {keyword} \"{name}\", on line {line}")
  }

  @line_by_name[(keyword, name)] = statement.line
  name
}

fn Reader.find_reach(self, statement: Statement, name: Str) -> Size {
  @reach_by_name.get(name) else fail statement.mistake("there's no reach \"{name}\"")
}

fn Reader.take_reach(self, edit statement: Statement) -> Size {
  name = statement.take_field("reach")
  @find_reach(statement, name)
}

fn Reader.find_place(self, statement: Statement, name: Str) -> Place {
  if name == sea_name { :sea } else { :reach(@find_reach(statement, name)) }
}

fn Reader.add_reach(edit self, edit statement: Statement) {
  name = @new_name(statement)
  if name == sea_name {
    fail statement.mistake("a reach can't be named \"{sea_name}\"")
  }

  volume = take_amount(edit statement, "volume")
  decay = if statement.has("decay") { take_amounts(edit statement, "decay") } else { @usual_decay }
  @reach_by_name[name] = @layout.reaches.size
  @layout.reaches.push(Reach { name, volume, decay })
}

fn Reader.add_link(edit self, edit statement: Statement) {
  [from_name, to_name] = statement.names
    else fail statement.mistake("a link has two names, in quotes if they have spaces")
  from = @find_place(statement, from_name)
  to = @find_place(statement, to_name)
  if from == to {
    fail statement.mistake("a link can't join \"{from_name}\" to itself")
  }

  flow = take_signed_flows(edit statement, "flow")
  @layout.links.push(Link { from, to, flow, mixing: take_flows(edit statement, "mixing") })
}

fn Reader.add_river(edit self, edit statement: Statement) {
  _ = @new_name(statement)
  reach = @take_reach(edit statement)
  @layout.inflows.push(Inflow { reach, flow: take_flows(edit statement, "flow") })
}

fn Reader.add_source(edit self, edit statement: Statement) {
  name = @new_name(statement)
  reach = @take_reach(edit statement)
  load = take_amounts(edit statement, "load")
  is_controllable = if statement.has("controllable") {
    take_yes_or_no(edit statement, "controllable")
  } else {
    true
  }

  @source_by_name[name] = @layout.sources.size
  @layout.sources.push(Source { name, reach, load, is_controllable })
  if statement.has("flow") {
    @layout.inflows.push(Inflow { reach, flow: take_flows(edit statement, "flow") })
  }
}

fn Reader.add_bed(edit self, edit statement: Statement) {
  name = @new_name(statement)
  @layout.beds.push(Bed { name, reach: @take_reach(edit statement) })
}

fn Reader.add_station(edit self, edit statement: Statement) {
  name = @new_name(statement)
  reach = @take_reach(edit statement)
  is_accessible = take_yes_or_no(edit statement, "access")
  @layout.stations.push(Station { name, reach, is_accessible })
}

fn Reader.add_measure(edit self, edit statement: Statement) {
  name = @new_name(statement)
  source_name = statement.take_field("source")
  source = @source_by_name.get(source_name)
    else fail statement.mistake("there's no source \"{source_name}\"")
  cut = take_cuts(edit statement, "cut")
  @layout.measures.push(Measure { name, source, cut, cost: take_cost(edit statement, "cost") })
}

fn Reader.add(edit self, keyword: Keyword, take statement: Statement) {
  match keyword {
    :estuary => fail statement.mistake("there can only be one estuary line")
    :reach => @add_reach(edit statement)
    :link => @add_link(edit statement)
    :river => @add_river(edit statement)
    :source => @add_source(edit statement)
    :bed => @add_bed(edit statement)
    :station => @add_station(edit statement)
    :measure => @add_measure(edit statement)
  }

  statement.finish()
}

// An editor may begin a new line after any of these, so a comment mustn't run on past one.
const line_endings: List<Text> = ["\r\n", "\r", "\u{b}", "\u{c}", "\u{85}", "\u{2028}", "\u{2029}"]

fn with_line_feeds(take text: Text) -> Text {
  for ending in line_endings { text = text.replace(ending, "\n") }
  text
}

fn parse_statements(text: Str) -> List<(Keyword, Statement)> {
  var statements = List<(Keyword, Statement)>()
  for index, line in with_line_feeds(text.trim_prefix("\u{feff}")).lines() {
    statement = Statement.parse(line, index + 1) else continue
    keyword = Keyword.from_name(statement.keyword) else {
      known = Keyword.all.map(known => known.name).join(", ")
      fail statement.mistake("\"{statement.keyword}\" should be one of {known}")
    }

    statements.push((keyword, statement))
  }

  statements
}

pub fn read_layout(text: Str) -> Layout {
  var statements = parse_statements(text)
  header = statements.find_where(((keyword, _)) => keyword == :estuary)
    else fail Missing { keyword: "estuary" }
  var reader = Reader(statements.remove(header).1)

  // Reaches go first, since the other lines refer to them, and measures go after their sources.
  statements.sort_by(((keyword, _)) => (keyword != :reach, keyword == :measure))
  for (keyword, statement) in take statements { reader.add(keyword, statement) }
  if reader.layout.reaches.is_empty() { fail Missing { keyword: "reach" } }
  reader.layout
}

// Without this, a file that's missing its beds or its sources would be reported as having nothing
// to worry about.
pub fn check_complete(layout: Layout) {
  if layout.beds.is_empty() { fail Missing { keyword: "bed" } }
  if layout.sources.is_empty() { fail Missing { keyword: "source" } }
}
