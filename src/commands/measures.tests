// Cases of `measures` and of measure lines, run through the real main.
import server/scenarios { run_command }
import ../main { commands, printed, refused, with_tool }
import ../samples { bay, cove, fork, geese, heron, twins }

test "measures picks the cheapest that bring every bed within the limit" with scenarios {
  with_tool(() => {
    expect run_command("measures heron --limit 230") == printed("""
      Beds above the limit of 230 per 100 mL: 2 of 4 now, 0 after
      Chose 3 measures, costing 380000

      Measure         Source          Cost
      Stream fencing  Dairy farms    90000
      UV treatment    Sewage works  250000
      Tank repairs    Septic tanks   40000

      Source        Dry cut  Wet cut
      Dairy farms    70.00%   45.00%
      Sewage works   99.00%   90.00%
      Septic tanks   60.00%   40.00%

      Bed           Dry now  Dry after  Wet now  Wet after  Result
      Heron Flats     89.08       7.24   485.72     212.22  brought within
      Mill Bank       88.21      30.87   349.35     194.88  brought within
      Oyster Point     6.88       1.27    70.17      42.03  already within
      Cockle Sands    14.80       8.93    64.27      34.65  already within
      """)
  })
}

test "a bed that stays above is told whether more money would help" with scenarios {
  with_tool(() => {
    expect run_command("measures heron --limit 43 --budget 500000") == printed("""
      Beds above the limit of 43 per 100 mL: 4 of 4 now, 2 after
      Chose 3 measures, costing 305000

      Measure         Source         Cost
      Stream fencing  Dairy farms   90000
      Pump-out        Marina        15000
      Storm tank      Storm drain  200000

      Source       Dry cut  Wet cut
      Dairy farms   70.00%   45.00%
      Marina        80.00%   80.00%
      Storm drain    0.00%   70.00%

      Bed           Dry now  Dry after  Wet now  Wet after  Result
      Heron Flats     89.08      78.25   485.72     328.15  ABOVE: even with every measure
      Mill Bank       88.21      85.08   349.35     311.39  ABOVE: needs more budget
      Oyster Point     6.88       5.83    70.17      41.70  brought within
      Cockle Sands    14.80       7.63    64.27      40.25  brought within
      """)
  })
}

test "nothing is spent if the budget can't bring a bed within" with scenarios {
  with_tool(() => {
    expect run_command("measures heron --limit 230 --budget 129999") == printed("""
      Beds above the limit of 230 per 100 mL: 2 of 4 now, 2 after
      Chose 0 measures, costing 0

      Bed           Dry now  Dry after  Wet now  Wet after  Result
      Heron Flats     89.08      89.08   485.72     485.72  ABOVE: needs more budget
      Mill Bank       88.21      88.21   349.35     349.35  ABOVE: needs more budget
      Oyster Point     6.88       6.88    70.17      70.17  already within
      Cockle Sands    14.80      14.80    64.27      64.27  already within
      """)
  })
}

test "measures compound, and the cut as printed decides the level" with scenarios {
  measures = """
    measure Fence source=Farm cut=12.5 cost=10
    measure Trough source=Farm cut=12.5 cost=20
    measure Roof source=Farm cut=0/100 cost=5
    """

  with_tool(() => {
    expect run_command("measures - --limit 76.57 --budget 30", input: "{cove}\n{measures}")
      == printed("""
        Beds above the limit of 76.57 per 100 mL: 1 of 1 now, 0 after
        Chose 2 measures, costing 30

        Measure  Source  Cost
        Fence    Farm      10
        Trough   Farm      20

        Source  Dry cut  Wet cut
        Farm     23.43%   23.43%

        Bed    Dry now  Dry after  Wet now  Wet after  Result
        Flats   100.00      76.57   100.00      76.57  brought within
        """)

    // Before it's rounded down, the cut would leave 76.5625.
    expect run_command("measures - --limit 76.565", input: "{cove}\n{measures}") == printed("""
      Beds above the limit of 76.565 per 100 mL: 1 of 1 now, 1 after
      Chose 0 measures, costing 0

      Bed    Dry now  Dry after  Wet now  Wet after  Result
      Flats   100.00     100.00   100.00     100.00  ABOVE: all measures would do, but for rounding
      """)
  })
}

test "measures that remove more than 99.99% aren't written off, whatever the budget"
    with scenarios {
  budget = each("", "--budget 0")
  bays = """
    estuary salinity=34 decay=0
    reach Bay volume=1e6
    link Bay sea flow=0 mixing=10
    bed Flats reach=Bay
    source Works reach=Bay load=1e16
    measure Treatment source=Works cut=99 cost=500000
    measure UV source=Works cut=99.9 cost=250000
    reach Cove volume=1e6
    link Cove sea flow=0 mixing=10
    bed Bank reach=Cove
    source Farm reach=Cove load=8.64e11
    measure Fence source=Farm cut=50 cost=10000
    """

  with_tool(() => {
    expect run_command("measures - --limit 14 {budget}", input: bays) == printed("""
      Beds above the limit of 14 per 100 mL: 2 of 2 now, 2 after
      Chose 0 measures, costing 0

      Bed       Dry now   Dry after     Wet now   Wet after  Result
      Flats  1157407.41  1157407.41  1157407.41  1157407.41  ABOVE: all measures would do, but for rounding
      Bank       100.00      100.00      100.00      100.00  ABOVE: even with every measure
      """)
  })
}

test "of choices that cost the same, the one with the fewest measures is taken" with scenarios {
  measures = """
    measure Leaflet source=Farm cut=1 cost=0
    measure Fence source=Farm cut=50 cost=10
    measure Trough source=Farm cut=50 cost=20
    measure Wetland source=Farm cut=75 cost=30
    """

  with_tool(() => {
    expect run_command("measures - --limit 25", input: "{measures}\n{cove}") == printed("""
      Beds above the limit of 25 per 100 mL: 1 of 1 now, 0 after
      Chose 1 measure, costing 30

      Measure  Source  Cost
      Wetland  Farm      30

      Source  Dry cut  Wet cut
      Farm     75.00%   75.00%

      Bed    Dry now  Dry after  Wet now  Wet after  Result
      Flats   100.00      25.00   100.00      25.00  brought within
      """)
  })
}

test "a file with no measures gets a report" with scenarios {
  with_tool(() => {
    expect run_command("measures fork --limit 300") == printed("""
      Beds above the limit of 300 per 100 mL: 1 of 3 now, 1 after
      Chose 0 measures, costing 0

      Bed    Dry now  Dry after  Wet now  Wet after  Result
      Inner   100.00     100.00   400.00     400.00  ABOVE: even with every measure
      Outer    50.00      50.00   300.00     300.00  already within
      Clean        0          0        0          0  already within
      """)
  })
}

test "a budget can be spent to the last, and can be any whole number" with scenarios {
  (budget, cost) =
    each(("0", 0), ("130000", 130_000), ("3.8e5", 380_000), ("100000000000000000000", 380_000))
  with_tool(() => {
    expect run_command("measures heron --limit 230 --budget {budget}").stdout
      .contains("costing {cost}\n")
  })
}

test "a budget that isn't a whole number, 0 or more, exits with 2" with scenarios {
  budget = each("", "-1", "-1e30", "1.5", "1,000", "nan", "inf")
  with_tool(() => {
    expect run_command("measures heron --limit 230 --budget {budget}").exit_code == 2
  })
}

test "every command refuses a bad measure at its line" with scenarios {
  command = each(commands)
  with_tool(() => {
    expect run_command("{command} -", input: "{cove}\nmeasure Fence source=Piggery cut=50 cost=10")
      == refused([`line 6: there's no source "Piggery"`])
    expect run_command(
      "{command} -",
      input: "{cove}\nmeasure Fence source=Farm cut=50/100.01 cost=10",
    )
      == refused([
        "line 6: cut=50/100.01 should be a percentage from 0 to 100 with at most 2 decimals, "
          + "or two of them as DRY/WET",
      ])
  })
}

test "measures refuses the estuaries that reductions does" with scenarios {
  input = each(cove.replace("bed ", "# "), cove.replace("sea flow=1", "sea flow=2"))
  with_tool(() => {
    refusal = run_command("measures - --limit 1", input: input)
    expect refusal.exit_code == 1 and refusal == run_command("reductions - --limit 1", input: input)
  })
}

test "the other commands ignore measures" with scenarios {
  fenced = "{cove}\nmeasure Fence source=Farm cut=50 cost=10"
  with_tool(() => {
    expect run_command("reductions - --limit 25", input: fenced) == printed("""
      Beds above the limit of 25 per 100 mL: 1 of 1
      Either set of cuts meets the limit. The targeted one removes the least load.

      Source          Equal cut  Targeted cut
      Farm               75.00%        75.00%
      (all the load)     75.00%        75.00%

      Bed    Weather     Now  After equal  After targeted
      Flats  dry      100.00        25.00           25.00
      Flats  wet      100.00        25.00           25.00
      """)

    for command in ["reaches -", "beds -", "stations - --max 1"] {
      expect run_command(command, input: fenced) == run_command(command, input: cove)
    }
  })
}

test "a measure on a source that isn't controllable still counts" with scenarios {
  measures = """
    measure "Goose fence" source=Geese cut=60 cost=5000
    measure "UV treatment" source=Outfall cut=90 cost=250000
    """

  with_tool(() => {
    expect run_command("measures - --limit 45", input: "{geese}\n{measures}") == printed("""
      Beds above the limit of 45 per 100 mL: 1 of 1 now, 0 after
      Chose 1 measure, costing 5000

      Measure      Source  Cost
      Goose fence  Geese   5000

      Source  Dry cut  Wet cut
      Geese    60.00%   60.00%

      Bed    Dry now  Dry after  Wet now  Wet after  Result
      Flats    50.00      44.00    50.00      44.00  brought within
      """)
  })
}

test "a point in a cost is a decimal point" with scenarios {
  added = """
    measure Fence source=North cut=50 cost=250.000
    measure Wetland source=South cut=90 cost=251
    """

  with_tool(() => {
    expect run_command("measures - --limit 150 --budget 2.5e2", input: "{bay}\n{twins}\n{added}")
      == printed("""
        Beds above the limit of 150 per 100 mL: 1 of 1 now, 0 after
        Chose 1 measure, costing 250

        Measure  Source  Cost
        Fence    North    250

        Source  Dry cut  Wet cut
        North    50.00%   50.00%

        Bed    Dry now  Dry after  Wet now  Wet after  Result
        Flats   200.00     150.00   200.00     150.00  brought within
        """)
  })
}
