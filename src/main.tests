// Runs the real main on a simulated machine, and tests what all the commands share. Each command's
// own cases are in commands/.
import server/scenarios { CommandResult, run_command, start_command }
import ./samples { fork, heron }

// Every command, with the options that it needs.
pub const commands: List<Text> = [
  "reaches",
  "beds",
  "stations --max 1",
  "reductions --limit 1",
  "measures --limit 1",
]

pub fn with_tool(scene: fn()) {
  scenarios.run(main, autostart: false, files: [("heron", heron), ("fork", fork.bytes)], scene)
}

pub fn printed(text: Str) -> CommandResult { CommandResult { stdout: "{text}\n" } }

pub fn refused(messages: [Str]) -> CommandResult {
  CommandResult { exit_code: 1, stderr: messages.map(message => "estuary: {message}\n").join("") }
}

test "a limit that's missing or isn't a concentration exits with 2" with scenarios {
  options = each("", "--limit -1", "--limit nan", "--limit 1e999")
  with_tool(() => {
    expect run_command("reductions fork {options}").exit_code == 2
    expect run_command("measures fork {options}").exit_code == 2
  })
}

test "a missing file or a wrong command exits with 2" with scenarios {
  with_tool(() => {
    expect run_command("reaches x")
      == CommandResult { exit_code: 2, stderr: "estuary: \"x\": no such file or folder\n" }
    expect run_command(each("", "reaches", "solve fork")).exit_code == 2
  })
}

test "a reader that goes away ends the tool with 141" with scenarios {
  with_tool(() => {
    process = start_command("reaches heron")
    process.close_output()
    expect process.wait_for_exit(1m) == 141
  })
}

// Changes one byte of the example, or truncates it there.
test "a damaged file is solved or refused, without a panic" (position: u16, new_byte: u8?) {
  var input = copy heron
  index = Int(position) % input.size
  if new_byte is some(byte) { input[index] = byte } else { input.truncate(index) }
  damaged = refusals.read_estuary(input.utf8_lossy()) catch refusal {
    expect not refusal.messages.is_empty()
    return
  }

  _ = report.reaches(damaged)
  _ = report.beds(damaged)
  _ = report.reductions(damaged, Amount(43.0))
  _ = report.measures(damaged, Amount(43.0), 500_000)
  _ = report.stations(damaged, Policy { main_share: 10, detection_limit: amount.zero }, 2)
}

const readme: [u8] = embed "../README.md"
const creek: [u8] = embed "../examples/creek.estuary"

fn is_in_readme(shown: Str) -> Bool {
  indented = shown.lines().map(line => if line.is_empty() { "\n" } else { "    {line}\n" })
  readme.contains("\n\n{indented.join("")}\n")
}

test "README.md's first run is as it's shown" with scenarios {
  command = each("beds FILE", "stations FILE --max 1")
  with_tool(() => {
    output = run_command(command.replace("FILE", "-"), input: creek).stdout
    typed = command.replace("FILE", "examples/creek.estuary")
    expect is_in_readme(creek.utf8_lossy()) and is_in_readme("$ tmp/estuary {typed}\n{output}")
  })
}
