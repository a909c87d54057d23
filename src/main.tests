// These tests run the real main on a simulated machine.
import server/scenarios { CommandResult, run_command, start_command }
import ./samples { cove, dead_end, fork, geese, heron, wildfowl }

// Every command, with the options that it needs.
pub const commands: List<Text> = [
  "reaches",
  "beds",
  "stations --max 1",
  "reductions --limit 1",
  "measures --limit 1",
]

pub fn with_tool(scene: fn()) {
  scenarios.run(main, autostart: false, files: [("heron", heron), ("fork", fork.bytes)], scene)
}

pub fn printed(text: Str) -> CommandResult { CommandResult { stdout: "{text}\n" } }

pub fn refused(messages: [Str]) -> CommandResult {
  CommandResult { exit_code: 1, stderr: messages.map(message => "estuary: {message}\n").join("") }
}

test "reaches shows salinity and runoff" with scenarios {
  with_tool(() => {
    expect run_command("reaches -", input: fork.replace("flow=2 mixing=0", "flow=2 mixing=2"))
      == printed("""
        Salinity, and runoff per 100 mL

        Reach  Salinity dry  Salinity wet  Runoff dry  Runoff wet
        Head           0.00          0.00      100.00      400.00
        Side           0.00          0.00           0           0
        Mouth         15.00         15.00       25.00      150.00
        """)
  })
}

test "beds ranks the beds and shows each source's share" with scenarios {
  with_tool(() => {
    expect run_command("beds fork") == printed("""
      Runoff per 100 mL, with beds ranked by their worse weather

      Rank  Bed       Dry     Wet
         1  Inner  100.00  400.00
         2  Outer   50.00  300.00
         3  Clean       0       0

      Sources at Inner     Dry    Share     Wet    Share
      Farm              100.00  100.00%  400.00  100.00%

      Sources at Outer    Dry    Share     Wet   Share
      Farm              50.00  100.00%  200.00  66.67%
      Drain                 0    0.00%  100.00  33.33%

      No runoff reaches Clean.
      """)
  })
}

test "beds in different reaches that tie keep their order in the file" with scenarios {
  with_tool(() => {
    expect run_command("beds -", input: dead_end).stdout.contains("1  Inner  100.00  100.00")
  })
}

test "a bed's sources are listed by what they bring in its worse weather" with scenarios {
  with_tool(() => {
    expect run_command("beds -", input: fork.replace("0/1728e8", "1728e9/0")).stdout.contains("""
      Drain             1000.00  95.24%       0    0.00%
      Farm                50.00   4.76%  200.00  100.00%
      """)
  })
}

test "a bed has no shares in weather that brings it no runoff" with scenarios {
  with_tool(() => {
    expect run_command("beds -", input: fork.replace("864e8/", "0/")).stdout
      .contains("Farm                0      -  400.00  100.00%")
  })
}

test "every command refuses a bad value for controllable at its line" with scenarios {
  command = each(commands)
  with_tool(() => {
    expect run_command("{command} -", input: geese.replace("=no", "=no/yes"))
      == refused(["line 6: controllable=no/yes should be yes or no"])
  })
}

test "a source that isn't controllable has its share at a bed" with scenarios {
  with_tool(() => {
    expect run_command("beds -", input: geese) == printed("""
      Runoff per 100 mL, with beds ranked by their worse weather

      Rank  Bed      Dry    Wet
         1  Flats  50.00  50.00

      Sources at Flats    Dry   Share    Wet   Share
      Outfall           40.00  80.00%  40.00  80.00%
      Geese             10.00  20.00%  10.00  20.00%
      """)
  })
}

test "a limit that's missing or isn't a concentration exits with 2" with scenarios {
  options = each("", "--limit -1", "--limit nan", "--limit 1e999")
  with_tool(() => {
    expect run_command("reductions fork {options}").exit_code == 2
    expect run_command("measures fork {options}").exit_code == 2
  })
}

test "every reach that doesn't balance is refused by name" with scenarios {
  with_tool(() => {
    expect run_command(
      "reaches -",
      input: fork.replace("Side Mouth flow=1", "Side Mouth flow=1/1.25"),
    )
      == refused([
        `reach "Side" doesn't balance in wet weather: 0.25 m³/s more leaves than enters`,
        `reach "Mouth" doesn't balance in wet weather: 0.25 m³/s more enters than leaves`,
      ])
  })
}

test "a reach that's cut off from the sea is refused by name, in each weather" with scenarios {
  with_tool(() => {
    expect run_command("reaches -", input: "{fork}\nreach Pond volume=1") == refused([
      `reach "Pond" has no flow or mixing that leads to the sea in dry weather`,
      `reach "Pond" has no flow or mixing that leads to the sea in wet weather`,
    ])
  })
}

test "a mistake in a line is refused with the line's number" with scenarios {
  with_tool(() => {
    expect run_command("reaches -", input: "{fork}\nbed A reach=B")
      == refused([`line 17: there's no reach "B"`])
  })
}

test "a file that isn't UTF-8 is refused" with scenarios {
  with_tool(() => {
    expect run_command("reaches -", input: [0xff]) == refused(["the file isn't UTF-8 text"])
  })
}

test "a file that lacks a kind of line is told which" with scenarios {
  with_tool(() => {
    expect run_command("beds -", input: fork.replace("bed ", "# "))
      == refused(["the file has no bed line"])
    expect run_command("reaches -") == refused(["the file has no estuary line"])
  })
}

test "a file with no sources doesn't get a clean bill" with scenarios {
  bay = """
    estuary salinity=34 decay=0
    reach Bay volume=1e6
    link Bay sea flow=0 mixing=10
    bed Flats reach=Bay
    """

  with_tool(() => {
    expect run_command("reductions - --limit 14", input: bay)
      == refused(["the file has no source line"])
    expect run_command("reductions - --limit 14", input: "{bay}\nsource Drain reach=Bay load=0")
      == printed("Beds above the limit of 14 per 100 mL: 0 of 1\nNo reductions are needed.")
  })
}

test "whichever kinds of line are lost, the beds are only reported on if there are sources too"
    with scenarios {
  lost = ["bed", "source", "station"].filter(_ => each(false, true))
  command = each(commands)
  input = fork.lines().filter(line => not lost.any(kind => line.starts_with(kind))).join("\n")
  with_tool(() => {
    answer = run_command("{command} -", input: input)
    if command != "reaches" and lost.first_where(kind => kind != "station") is some(kind) {
      expect answer == refused(["the file has no {kind} line"])
    } else {
      expect answer.exit_code == 0
    }
  })
}

test "a comment that ends with a lone carriage return doesn't hide the next line" with scenarios {
  pasted = fork.replace("\nsource Drain", "  # upstream\rsource Drain")
  with_tool(() => {
    expect run_command("beds -", input: pasted) == run_command("beds fork")
  })
}

test "a source in Creek#2 isn't put in Creek" with scenarios {
  creeks = """
    estuary salinity=34 decay=0
    reach Creek volume=1000
    reach "Creek#2" volume=1000
    link Creek sea flow=0 mixing=10
    link "Creek#2" sea flow=0 mixing=10
    source Farm load=8.64e11 reach=Creek#2
    bed Flats reach=Creek
    bed Lease reach="Creek#2"
    """

  with_tool(() => {
    expect run_command("beds -", input: creeks) == printed("""
      Runoff per 100 mL, with beds ranked by their worse weather

      Rank  Bed       Dry     Wet
         1  Lease  100.00  100.00
         2  Flats       0       0

      Sources at Lease     Dry    Share     Wet    Share
      Farm              100.00  100.00%  100.00  100.00%

      No runoff reaches Flats.
      """)
  })
}

test "a comment begins at the start of a line or after white space" with scenarios {
  leases = """
    #Leases are numbered.
    estuary salinity=34 decay=0 #no die-off
    reach Creek#2 volume=1000\t# it's "small
    link Creek#2 sea flow=0 mixing=10
    source Farm reach="Creek#2" load=864e9
      #source Drain reach=Creek#2 load=864e9
    bed Lease#4 reach=Creek#2
    bed "Lease #5" reach=Creek#2
    """

  with_tool(() => {
    expect run_command("beds -", input: leases) == printed("""
      Runoff per 100 mL, with beds ranked by their worse weather

      Rank  Bed          Dry     Wet
         1  Lease#4   100.00  100.00
         2  Lease #5  100.00  100.00

      Sources at Lease#4     Dry    Share     Wet    Share
      Farm                100.00  100.00%  100.00  100.00%

      Sources at Lease #5     Dry    Share     Wet    Share
      Farm                 100.00  100.00%  100.00  100.00%
      """)
  })
}

test "an unknown reach or a bad number is refused, number sign and all" with scenarios {
  creek = """
    estuary salinity=34 decay=0
    reach Creek volume=1000
    link Creek sea flow=0 mixing=10
    source Farm reach=Creek load=864e9
    bed Flats reach=Creek
    """

  with_tool(() => {
    expect run_command("beds -", input: "{creek}#2")
      == refused([`line 5: there's no reach "Creek#2"`])
    expect run_command("beds -", input: creek.replace("1000", "1000#rough"))
      == refused(["line 2: volume=1000#rough should be a number from 0 to 1e50"])
  })
}

test "a missing file or a wrong command exits with 2" with scenarios {
  with_tool(() => {
    expect run_command("reaches x")
      == CommandResult { exit_code: 2, stderr: "estuary: \"x\": no such file or folder\n" }
    expect run_command(each("", "reaches", "solve fork")).exit_code == 2
  })
}

test "a reader that goes away ends the tool with 141" with scenarios {
  with_tool(() => {
    process = start_command("reaches heron")
    process.close_output()
    expect process.wait_for_exit(1m) == 141
  })
}

// Changes one byte of the example, or truncates it there.
test "a damaged file is solved or refused, without a panic" (position: u16, new_byte: u8?) {
  var input = copy heron
  index = Int(position) % input.size
  if new_byte is some(byte) { input[index] = byte } else { input.truncate(index) }
  damaged = refusals.read_estuary(input.utf8_lossy()) catch refusal {
    expect not refusal.messages.is_empty()
    return
  }

  _ = report.reaches(damaged)
  _ = report.beds(damaged)
  _ = report.reductions(damaged, Amount(43.0))
  _ = report.measures(damaged, Amount(43.0), 500_000)
  _ = report.stations(damaged, Policy { main_share: 10, detection_limit: amount.zero }, 2)
}
