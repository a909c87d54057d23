// How the commands read or refuse a file, run through the real main.
import server/scenarios { run_command }
import ../main { commands, printed, refused, with_tool }
import ../samples { bay, fork, geese }

test "every reach that doesn't balance is refused by name" with scenarios {
  with_tool(() => {
    expect run_command(
      "reaches -",
      input: fork.replace("Side Mouth flow=1", "Side Mouth flow=1/1.25"),
    )
      == refused([
        `reach "Side" doesn't balance in wet weather: 0.25 m³/s more leaves than enters`,
        `reach "Mouth" doesn't balance in wet weather: 0.25 m³/s more enters than leaves`,
      ])
  })
}

test "a reach that's cut off from the sea is refused by name, in each weather" with scenarios {
  with_tool(() => {
    expect run_command("reaches -", input: "{fork}\nreach Pond volume=1") == refused([
      `reach "Pond" has no flow or mixing that leads to the sea in dry weather`,
      `reach "Pond" has no flow or mixing that leads to the sea in wet weather`,
    ])
  })
}

test "a mistake in a line is refused with the line's number" with scenarios {
  with_tool(() => {
    expect run_command("reaches -", input: "{fork}\nbed A reach=B")
      == refused([`line 17: there's no reach "B"`])
  })
}

test "a file that isn't UTF-8 is refused" with scenarios {
  with_tool(() => {
    expect run_command("reaches -", input: [0xff]) == refused(["the file isn't UTF-8 text"])
  })
}

test "a file that lacks a kind of line is told which" with scenarios {
  with_tool(() => {
    expect run_command("beds -", input: fork.replace("bed ", "# "))
      == refused(["the file has no bed line"])
    expect run_command("reaches -") == refused(["the file has no estuary line"])
  })
}

test "a file with no sources doesn't get a clean bill" with scenarios {
  with_tool(() => {
    expect run_command("reductions - --limit 14", input: bay)
      == refused(["the file has no source line"])
    expect run_command("reductions - --limit 14", input: "{bay}\nsource Drain reach=Bay load=0")
      == printed("Beds above the limit of 14 per 100 mL: 0 of 1\nNo reductions are needed.")
  })
}

test "whichever kinds of line are lost, the beds are only reported on if there are sources too"
    with scenarios {
  lost = ["bed", "source", "station"].filter(_ => each(false, true))
  command = each(commands)
  input = fork.lines().filter(line => not lost.any(kind => line.starts_with(kind))).join("\n")
  with_tool(() => {
    answer = run_command("{command} -", input: input)
    if command != "reaches" and lost.first_where(kind => kind != "station") is some(kind) {
      expect answer == refused(["the file has no {kind} line"])
    } else {
      expect answer.exit_code == 0
    }
  })
}

test "a comment that ends with a lone carriage return doesn't hide the next line" with scenarios {
  pasted = fork.replace("\nsource Drain", "  # upstream\rsource Drain")
  with_tool(() => {
    expect run_command("beds -", input: pasted) == run_command("beds fork")
  })
}

test "a source in Creek#2 isn't put in Creek" with scenarios {
  creeks = """
    estuary salinity=34 decay=0
    reach Creek volume=1000
    reach "Creek#2" volume=1000
    link Creek sea flow=0 mixing=10
    link "Creek#2" sea flow=0 mixing=10
    source Farm load=8.64e11 reach=Creek#2
    bed Flats reach=Creek
    bed Lease reach="Creek#2"
    """

  with_tool(() => {
    expect run_command("beds -", input: creeks) == printed("""
      Runoff per 100 mL, with beds ranked by their worse weather

      Rank  Bed       Dry     Wet
         1  Lease  100.00  100.00
         2  Flats       0       0

      Sources at Lease     Dry    Share     Wet    Share
      Farm              100.00  100.00%  100.00  100.00%

      No runoff reaches Flats.
      """)
  })
}

test "a comment begins at the start of a line or after white space" with scenarios {
  leases = """
    #Leases are numbered.
    estuary salinity=34 decay=0 #no die-off
    reach Creek#2 volume=1000\t# it's "small
    link Creek#2 sea flow=0 mixing=10
    source Farm reach="Creek#2" load=864e9
      #source Drain reach=Creek#2 load=864e9
    bed Lease#4 reach=Creek#2
    bed "Lease #5" reach=Creek#2
    """

  with_tool(() => {
    expect run_command("beds -", input: leases) == printed("""
      Runoff per 100 mL, with beds ranked by their worse weather

      Rank  Bed          Dry     Wet
         1  Lease#4   100.00  100.00
         2  Lease #5  100.00  100.00

      Sources at Lease#4     Dry    Share     Wet    Share
      Farm                100.00  100.00%  100.00  100.00%

      Sources at Lease #5     Dry    Share     Wet    Share
      Farm                 100.00  100.00%  100.00  100.00%
      """)
  })
}

test "an unknown reach or a bad number is refused, number sign and all" with scenarios {
  creek = """
    estuary salinity=34 decay=0
    reach Creek volume=1000
    link Creek sea flow=0 mixing=10
    source Farm reach=Creek load=864e9
    bed Flats reach=Creek
    """

  with_tool(() => {
    expect run_command("beds -", input: "{creek}#2")
      == refused([`line 5: there's no reach "Creek#2"`])
    expect run_command("beds -", input: creek.replace("1000", "1000#rough"))
      == refused(["line 2: volume=1000#rough should be a number from 0 to 1e50"])
  })
}

test "every command refuses a bad value for controllable at its line" with scenarios {
  command = each(commands)
  with_tool(() => {
    expect run_command("{command} -", input: geese.replace("=no", "=no/yes"))
      == refused(["line 6: controllable=no/yes should be yes or no"])
  })
}

test "a reach that's cut off in just one kind of weather is refused" with scenarios {
  added = """
    reach Lagoon volume=5000
    link Lagoon Bay flow=0 mixing=0/3
    source Farm reach=Bay load=864e9
    """

  with_tool(() => {
    expect run_command("beds -", input: "{bay}\n{added}")
      == refused([`reach "Lagoon" has no flow or mixing that leads to the sea in dry weather`])
  })
}

test "a link that's given twice counts twice" with scenarios {
  added = """
    link Bay sea flow=0 mixing=10
    source Gulls reach=Bay load=0/6912e4
    source Drain reach=Bay load=0/864e9
    """

  with_tool(() => {
    expect run_command("beds -", input: "{bay}\n{added}") == printed("""
      Runoff per 100 mL, with beds ranked by their worse weather

      Rank  Bed    Dry    Wet
         1  Flats    0  50.00

      Sources at Flats  Dry  Share       Wet   Share
      Drain               0      -     50.00  99.99%
      Gulls               0      -  4.00e-03   0.01%
      """)
  })
}
