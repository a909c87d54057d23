// Cases of `reaches`, run through the real main.
import server/scenarios { run_command }
import ../main { printed, with_tool }
import ../samples { fork }

test "reaches shows salinity and runoff" with scenarios {
  with_tool(() => {
    expect run_command("reaches -", input: fork.replace("flow=2 mixing=0", "flow=2 mixing=2"))
      == printed("""
        Salinity, and runoff per 100 mL

        Reach  Salinity dry  Salinity wet  Runoff dry  Runoff wet
        Head           0.00          0.00      100.00      400.00
        Side           0.00          0.00           0           0
        Mouth         15.00         15.00       25.00      150.00
        """)
  })
}
