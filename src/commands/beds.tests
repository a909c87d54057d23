// Cases of `beds`, run through the real main.
import server/scenarios { run_command }
import ../main { printed, with_tool }
import ../samples { dead_end, fork, geese }

test "beds ranks the beds and shows each source's share" with scenarios {
  with_tool(() => {
    expect run_command("beds fork") == printed("""
      Runoff per 100 mL, with beds ranked by their worse weather

      Rank  Bed       Dry     Wet
         1  Inner  100.00  400.00
         2  Outer   50.00  300.00
         3  Clean       0       0

      Sources at Inner     Dry    Share     Wet    Share
      Farm              100.00  100.00%  400.00  100.00%

      Sources at Outer    Dry    Share     Wet   Share
      Farm              50.00  100.00%  200.00  66.67%
      Drain                 0    0.00%  100.00  33.33%

      No runoff reaches Clean.
      """)
  })
}

test "beds in different reaches that tie keep their order in the file" with scenarios {
  with_tool(() => {
    expect run_command("beds -", input: dead_end).stdout.contains("1  Inner  100.00  100.00")
  })
}

test "a bed's sources are listed by what they bring in its worse weather" with scenarios {
  with_tool(() => {
    expect run_command("beds -", input: fork.replace("0/1728e8", "1728e9/0")).stdout.contains("""
      Drain             1000.00  95.24%       0    0.00%
      Farm                50.00   4.76%  200.00  100.00%
      """)
  })
}

test "a bed has no shares in weather that brings it no runoff" with scenarios {
  with_tool(() => {
    expect run_command("beds -", input: fork.replace("864e8/", "0/")).stdout
      .contains("Farm                0      -  400.00  100.00%")
  })
}

test "a source that isn't controllable has its share at a bed" with scenarios {
  with_tool(() => {
    expect run_command("beds -", input: geese) == printed("""
      Runoff per 100 mL, with beds ranked by their worse weather

      Rank  Bed      Dry    Wet
         1  Flats  50.00  50.00

      Sources at Flats    Dry   Share    Wet   Share
      Outfall           40.00  80.00%  40.00  80.00%
      Geese             10.00  20.00%  10.00  20.00%
      """)
  })
}
