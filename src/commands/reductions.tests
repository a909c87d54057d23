// Cases of `reductions`, run through the real main.
import server/scenarios { run_command }
import ../main { printed, refused, with_tool }
import ../refusals
import ../samples { bay, cove, fork, geese, heron, twins, wildfowl }

test "reductions gives an equal and a targeted set of cuts" with scenarios {
  // Inner needs Farm cut to 100. That leaves 50 at Outer, so Drain's 100 has to be halved.
  with_tool(() => {
    expect run_command("reductions fork --limit 100") == printed("""
      Beds above the limit of 100 per 100 mL: 2 of 3
      Either set of cuts meets the limit. The targeted one removes the least load.

      Source          Equal cut  Targeted cut
      Farm               75.00%        75.00%
      Drain              75.00%        50.00%
      (all the load)     75.00%        67.86%

      Bed    Weather     Now  After equal  After targeted
      Inner  dry      100.00        25.00           25.00
      Inner  wet      400.00       100.00          100.00
      Outer  dry       50.00        12.50           12.50
      Outer  wet      300.00        75.00          100.00
      Clean  dry           0            0               0
      Clean  wet           0            0               0
      """)
  })
}

test "a distant source isn't cut to spare a near one its last hundredth of a percent"
    with scenarios {
  // Works brings 10,000 to the bed, and the lakes leave less than a millionth from Town.
  lakes = """
    estuary salinity=30 decay=10
    reach Upper volume=864e6
    reach Lower volume=864e6
    reach Pool volume=1000 decay=0
    river Avon reach=Upper flow=1
    link Upper Lower flow=1 mixing=0
    link Lower Pool flow=1 mixing=0
    link Pool sea flow=1 mixing=0
    source Works reach=Pool load=864e10
    source Town reach=Upper load=432e10
    bed Flats reach=Pool
    """

  with_tool(() => {
    expect run_command("reductions - --limit 10", input: lakes).stdout.contains("""
      Either set of cuts meets the limit. The targeted one removes the least load.

      Source          Equal cut  Targeted cut
      Works              99.90%        99.91%
      Town               99.90%         0.00%
      (all the load)     99.90%        66.61%
      """)
  })
}

test "a bed that's exactly on the limit needs no reduction" with scenarios {
  with_tool(() => {
    expect run_command("reductions fork --limit 400")
      == printed("Beds above the limit of 400 per 100 mL: 0 of 3\nNo reductions are needed.")
  })
}

test "the printed cuts meet the limit when they're made in the file" with scenarios {
  limit = each("14", "43", "230")
  with_tool(() => {
    advice = run_command("reductions heron --limit {limit}").stdout.lines()
    var cut_file = heron.utf8_lossy()
    for source in refusals.read_estuary(cut_file).layout.sources {
      row = advice.first_where(line => line.starts_with(source.name)) else panic("it has a row")
      cut = row.words().last()?.trim_suffix("%").to_float() else panic("it ends with a cut")
      written = cut_file.lines()
          .first_where(line => line.contains(source.name))
          ?.words()
          .first_where(word => word.starts_with("load="))
        else panic("it has a load")
      kept = 1.0 - cut / 100.0
      cut_load = "load={source.load.dry.value * kept}/{source.load.wet.value * kept}"
      cut_file = cut_file.replace(written, cut_load)
    }

    expect not advice[0].ends_with("0 of 4")
    expect run_command("reductions - --limit {limit}", input: cut_file).stdout.contains("0 of 4")
  })
}

test "the others make up for wildfowl that can't be cut" with scenarios {
  with_tool(() => {
    expect run_command("reductions - --limit 230", input: "{heron.utf8_lossy()}{wildfowl}")
      == printed("""
        Beds above the limit of 230 per 100 mL: 2 of 4
        Either set of cuts meets the limit. The targeted one removes the least load.

        Source          Equal cut  Targeted cut
        Dairy farms        68.73%        74.23%
        Sewage works       68.73%         0.00%
        Septic tanks       68.73%        76.92%
        Marina             68.73%         0.00%
        Storm drain        68.73%         0.00%
        Wildfowl            0.00%         0.00%
        (all the load)     65.19%        41.91%

        Bed           Weather     Now  After equal  After targeted
        Heron Flats   dry       92.47        31.24           80.16
        Heron Flats   wet      490.76       156.92          229.97
        Mill Bank     dry      182.59       121.97          126.22
        Mill Bank     wet      470.09       229.98          230.00
        Oyster Point  dry        8.28         3.55            6.83
        Oyster Point  wet       72.89        24.66           44.32
        Cockle Sands  dry       16.27         6.10           14.75
        Cockle Sands  wet       67.13        22.96           37.07
        """)
  })
}

test "a source that isn't controllable keeps its row and its whole load" with scenarios {
  with_tool(() => {
    expect run_command("reductions - --limit 30", input: geese) == printed("""
      Beds above the limit of 30 per 100 mL: 1 of 1
      Either set of cuts meets the limit. The targeted one removes the least load.

      Source          Equal cut  Targeted cut
      Geese               0.00%         0.00%
      Outfall            50.00%        50.00%
      (all the load)     44.44%        44.44%

      Bed    Weather    Now  After equal  After targeted
      Flats  dry      50.00        30.00           30.00
      Flats  wet      50.00        30.00           30.00
      """)

    expect run_command("reductions - --limit 50", input: geese)
      == printed("Beds above the limit of 50 per 100 mL: 0 of 1\nNo reductions are needed.")
  })
}

test "several sources that aren't controllable count in each kind of weather" with scenarios {
  seals_and_geese = """
    estuary salinity=34 decay=0
    reach Creek volume=1000
    reach Bay volume=5000
    link Creek Bay flow=0 mixing=1
    link Bay sea flow=0 mixing=1
    source Seals reach=Bay load=432e7 controllable=no
    source Farm reach=Creek load=864e7/3456e7 controllable=yes
    source Geese controllable=no reach=Creek load=864e7/1728e6
    source Outfall reach=Bay load=1728e7/864e7
    bed Point reach=Bay
    bed Flats reach=Creek
    """

  with_tool(() => {
    expect run_command("reductions - --limit 42", input: seals_and_geese) == printed("""
      Beds above the limit of 42 per 100 mL: 2 of 2
      Either set of cuts meets the limit. The targeted one removes the least load.

      Source          Equal cut  Targeted cut
      Seals               0.00%         0.00%
      Farm               63.34%        65.00%
      Geese               0.00%         0.00%
      Outfall            63.34%        50.00%
      (all the load)     49.68%        46.57%

      Bed    Weather    Now  After equal  After targeted
      Flats  dry      65.00        39.66           42.00
      Flats  wet      99.00        41.99           42.00
      Point  dry      45.00        26.00           28.50
      Point  wet      57.00        25.33           26.00
      """)
  })
}

test "a limit that no cuts can meet is refused, naming each bed and weather" with scenarios {
  // Farm alone brings 100 and 400 to Inner, and 50 and 200 to Outer.
  wild_farm = fork.replace("source Farm", "source Farm controllable=no")
  with_tool(() => {
    expect run_command("reductions - --limit 99", input: wild_farm) == refused([
      `no cuts can bring bed "Inner" within the limit of 99 in dry weather: `
        + "sources that aren't controllable bring 100.00 on their own",
      `no cuts can bring bed "Inner" within the limit of 99 in wet weather: `
        + "sources that aren't controllable bring 400.00 on their own",
      `no cuts can bring bed "Outer" within the limit of 99 in wet weather: `
        + "sources that aren't controllable bring 200.00 on their own",
    ])
  })
}

test "the level in a refusal can be given as the limit" with scenarios {
  input = "{heron.utf8_lossy()}{wildfowl}"
  with_tool(() => {
    expect run_command("reductions - --limit 120.74", input: input) == refused([
      `no cuts can bring bed "Mill Bank" within the limit of 120.74 in wet weather: `
        + "sources that aren't controllable bring 120.75 on their own",
    ])

    expect run_command("reductions - --limit 120.75", input: input).exit_code == 0
  })
}

test "the level in a refusal is the least that's met, in the usual forms of number" with scenarios {
  (level, shown) = each(
    (10.0, "10.00"),
    (10.000000009, "10.00"),
    (10.000000011, "10.01"),
    (10.001, "10.01"),
    (0.001231, "1.24e-03"),
    (0.000999001, "1.00e-03"),
    (0.009991, "0.01"),
    (0.0101, "0.02"),
    (9_999_999.985, "9999999.98"),
    (10_000_000.005, "1.00e+07"),
    (10_000_001.0, "1.01e+07"),
  )

  input = cove.replace("8.64e11", "{8.64e9 * level} controllable=no")
  with_tool(() => {
    expect run_command("reductions - --limit 0", input: input).stderr
      .ends_with(" bring {shown} on their own\n")
  })
}

test "a limit that the geese alone just meet stops the outfall" with scenarios {
  with_tool(() => {
    expect run_command("reductions - --limit 10", input: geese).stdout.contains("""
      Geese               0.00%         0.00%
      Outfall           100.00%       100.00%
      """)

    expect run_command("reductions - --limit 9.9999999", input: geese).exit_code == 1
  })
}

test "if no source is controllable, a limit is either met already or refused" with scenarios {
  all_wild = geese.replace("source Outfall", "source Outfall controllable=no")
  with_tool(() => {
    expect run_command("reductions - --limit 50", input: all_wild).stdout.contains("No reductions")
    expect run_command("reductions - --limit 49.99", input: all_wild).exit_code == 1
  })
}

test "of like sources, the file's order decides which gets the targeted cut" with scenarios {
  with_tool(() => {
    expect run_command("reductions - --limit 150", input: "{bay}\n{twins}") == printed("""
      Beds above the limit of 150 per 100 mL: 1 of 1
      Either set of cuts meets the limit. The targeted one removes the least load.

      Source          Equal cut  Targeted cut
      North              25.00%         0.00%
      South              25.00%        50.00%
      (all the load)     25.00%        25.00%

      Bed    Weather     Now  After equal  After targeted
      Flats  dry      200.00       150.00          150.00
      Flats  wet      200.00       150.00          150.00
      """)
  })
}

test "a trace in a refusal is rounded up, and has an exponent" with scenarios {
  added = """
    source Gulls reach=Bay load=0/10635840 controllable=no
    source Drain reach=Bay load=864e9
    """

  with_tool(() => {
    expect run_command("reductions - --limit 0", input: "{bay}\n{added}") == refused([
      `no cuts can bring bed "Flats" within the limit of 0 in wet weather: `
        + "sources that aren't controllable bring 1.24e-03 on their own",
    ])
  })
}
