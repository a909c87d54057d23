// Cases of `reaches`, run through the real main.
import server/scenarios { run_command }
import ../main { printed, refused, with_tool }
import ../samples { fork }

const head_and_mouth = """
  estuary salinity=32 decay=0
  reach Head volume=86400 decay=2/0
  reach Mouth volume=1000
  river Avon reach=Head flow=2/8
  link Mouth Head flow=-2/-8 mixing=2
  link Mouth sea flow=2/8 mixing=8
  source Farm reach=Head load=864e9
  """

test "reaches shows salinity and runoff" with scenarios {
  with_tool(() => {
    expect run_command("reaches -", input: fork.replace("flow=2 mixing=0", "flow=2 mixing=2"))
      == printed("""
        Salinity, and runoff per 100 mL

        Reach  Salinity dry  Salinity wet  Runoff dry  Runoff wet
        Head           0.00          0.00      100.00      400.00
        Side           0.00          0.00           0           0
        Mouth         15.00         15.00       25.00      150.00
        """)
  })
}

test "a link can be written backward, and a reach can have its own decay" with scenarios {
  with_tool(() => {
    expect run_command("reaches -", input: head_and_mouth) == printed("""
      Salinity, and runoff per 100 mL

      Reach  Salinity dry  Salinity wet  Runoff dry  Runoff wet
      Head          12.80          3.20      187.50      112.50
      Mouth         25.60         16.00       62.50       62.50
      """)
  })
}

test "water that doesn't all go out to sea is refused at the mouth" with scenarios {
  with_tool(() => {
    expect run_command("reaches -", input: head_and_mouth.replace("2/8 mixing", "2/7.75 mixing"))
      == refused([
        `reach "Mouth" doesn't balance in wet weather: 0.25 m³/s more enters than leaves`,
      ])
  })
}
