// Cases of `stations`, run through the real main.
import server/scenarios { run_command }
import ../main { printed, with_tool }
import ../samples { bay, cove, dead_end, fork, heron, twins }

// Outfall brings 222 to Quay, and 0.000155 to Bridge.
const upriver = """
  estuary salinity=34 decay=1
  reach Head volume=5e7
  reach Mid volume=5e7
  reach Mouth volume=1e6
  river R reach=Head flow=20
  link Head Mid flow=20 mixing=0.5
  link Mid Mouth flow=20 mixing=0.5
  link Mouth sea flow=20 mixing=20
  source Outfall reach=Mouth load=1e13
  bed Flats reach=Mouth
  station Bridge reach=Head access=yes
  station Quay reach=Mouth access=yes
  """

fn stations_with_boat(options: Str) -> Text {
  run_command("stations - {options}", input: fork.replace("access=no", "access=yes")).stdout
}

test "stations passes over one that's inaccessible, and says what that leaves out" with scenarios {
  with_tool(() => {
    expect run_command("stations fork --max 2") == printed("""
      Chose 1 station of at most 2

      Station  Reach  Covers
      Weir     Head   Farm

      Main source  Share at all beds  Covered by
      Farm                    88.24%  Weir
      Drain                   11.76%  NOT COVERED: only inaccessible stations can pick it out
      """)
  })
}

test "one station is chosen where it does the work of two" with scenarios {
  with_tool(() => {
    expect stations_with_boat("--max 2").starts_with("""
      Chose 1 station of at most 2

      Station  Reach  Covers
      Buoy     Mouth  Farm, Drain (wet only)
      """)
  })
}

test "the options decide what's main, what's seen and how much is visited" with scenarios {
  with_tool(() => {
    expect stations_with_boat("--max 2 --share 33.33").contains("Drain")
    expect not stations_with_boat("--max 2 --share 33.34").contains("Drain")
    expect stations_with_boat("--max 2 --detection 99")
      .contains("Farm (wet only), Drain (wet only)")
    expect stations_with_boat("--max 2 --detection 101").contains("11.76%  NOT COVERED: no station")
    expect stations_with_boat("--max 0").count("NOT COVERED: needs more stations") == 2
    expect run_command("stations - --max 2", input: fork.replace(" load=", " load=0 # "))
      == printed("No source supplies 10.00% of the runoff at any bed, so no stations are chosen.")
  })
}

test "a source that's exactly on the detection limit is seen" with scenarios {
  with_tool(() => {
    expect run_command("stations - --max 1 --detection 100", input: dead_end).stdout
      .starts_with("Chose 1 station")
  })
}

test "a trace isn't cover, even if no other station is accessible" with scenarios {
  no_quay = upriver.replace("Mouth access=yes", "Mouth access=no")
  with_tool(() => {
    expect run_command("stations - --max 2", input: no_quay) == printed("""
      Chose 0 stations of at most 2

      Main source  Share at all beds  Covered by
      Outfall                100.00%  NOT COVERED: only inaccessible stations can pick it out
      """)
  })
}

test "unless it's told otherwise, stations only counts what gives a sample one organism"
    with scenarios {
  level = each(1e-30, 0.01, 0.5, 0.999999, 1.0, 1.000001, 40.0)
  input = "{cove}\nstation Slip reach=Cove access=yes".replace("8.64e11", "{8.64e9 * level}")
  with_tool(() => {
    expect run_command("stations - --max 1", input: input).stdout
      .starts_with(if level < 1.0 { "Chose 0 stations" } else { "Chose 1 station" })
  })
}

test "of two stations that cover the same, the stronger is chosen" with scenarios {
  detection = each("--detection 0", "")
  with_tool(() => {
    expect run_command("stations - --max 2 {detection}", input: upriver) == printed("""
      Chose 1 station of at most 2

      Station  Reach  Covers
      Quay     Mouth  Outfall

      Main source  Share at all beds  Covered by
      Outfall                100.00%  Quay
      """)
  })
}

test "a station only covers a source in weather in which it's a main one" with scenarios {
  // Farm is swamped at the only bed in wet weather, and in dry it's too weak to detect at Weir.
  swamped = fork.replace("bed Inner", "#").replace("0/1728e8", "0/1728e10")
  with_tool(() => {
    expect run_command("stations - --max 1", input: swamped).stdout.contains("Farm (dry only)")
    expect run_command("stations - --max 1 --detection 200", input: swamped).stdout
      .starts_with("Chose 0 stations")
  })
}

test "a visit goes to the source that brings more, however much a third one brings" with scenarios {
  // The three coves hold 1,000,000, 0.5 and 40.
  uneven_coves = """
    estuary salinity=30 decay=0
    reach A volume=1000
    reach B volume=1000
    reach C volume=1000
    link A sea flow=0 mixing=1
    link B sea flow=0 mixing=1
    link C sea flow=0 mixing=1
    source Outfall reach=A load=864e12
    source Gulls reach=B load=432e6
    source Farm reach=C load=3456e7
    bed Closed reach=A
    bed Clean reach=B
    bed Flats reach=C
    station Pipe reach=A access=yes
    station Rock reach=B access=yes
    station Ford reach=C access=yes
    """

  with_tool(() => {
    expect run_command("stations - --max 2 --detection 0", input: uneven_coves).stdout.ends_with("""
      Outfall                100.00%  Pipe
      Farm                     0.00%  Ford
      Gulls                    0.00%  NOT COVERED: needs more stations

      """)
  })
}

test "with visits to spare, every main source is covered in each weather" with scenarios {
  with_tool(() => {
    expect run_command("stations heron --max 6") == printed("""
      Chose 4 stations of at most 6

      Station       Reach          Covers
      Mill Ford     Mill Creek     Dairy farms (wet only), Sewage works (dry only), Septic tanks
      North Jetty   North Channel  Dairy farms (wet only), Sewage works, Septic tanks (dry only), Storm drain (wet only)
      South Slip    South Channel  Dairy farms (wet only), Sewage works, Marina
      Heron Bridge  Upper Heron    Dairy farms, Sewage works (dry only)

      Main source   Share at all beds  Covered by
      Dairy farms              42.77%  dry: Heron Bridge; wet: Mill Ford, North Jetty, South Slip, Heron Bridge
      Septic tanks             28.95%  dry: Mill Ford, North Jetty; wet: Mill Ford
      Sewage works             23.59%  dry: Mill Ford, North Jetty, South Slip, Heron Bridge; wet: North Jetty, South Slip
      Storm drain               2.69%  North Jetty
      Marina                    2.00%  South Slip
      """)

    // If a trace will do, North Jetty saves a visit, however much stronger Heron Bridge is.
    expect run_command("stations heron --max 6 --detection 0") == printed("""
      Chose 3 stations of at most 6

      Station      Reach          Covers
      Mill Ford    Mill Creek     Dairy farms (wet only), Sewage works (dry only), Septic tanks
      North Jetty  North Channel  Dairy farms, Sewage works, Septic tanks (dry only), Storm drain (wet only)
      South Slip   South Channel  Dairy farms (wet only), Sewage works, Marina

      Main source   Share at all beds  Covered by
      Dairy farms              42.77%  dry: North Jetty; wet: Mill Ford, North Jetty, South Slip
      Septic tanks             28.95%  dry: Mill Ford, North Jetty; wet: Mill Ford
      Sewage works             23.59%  dry: Mill Ford, North Jetty, South Slip; wet: North Jetty, South Slip
      Storm drain               2.69%  North Jetty
      Marina                    2.00%  South Slip
      """)
  })
}

test "with too few visits, a source's other weather can outweigh another source" with scenarios {
  with_tool(() => {
    expect run_command("stations heron --max 2") == printed("""
      Chose 2 stations of at most 2

      Station      Reach          Covers
      Mill Ford    Mill Creek     Dairy farms (wet only), Sewage works (dry only), Septic tanks
      North Jetty  North Channel  Dairy farms (wet only), Sewage works, Septic tanks (dry only), Storm drain (wet only)

      Main source   Share at all beds  Covered by
      Dairy farms              42.77%  dry: NOT COVERED: needs more stations; wet: Mill Ford, North Jetty
      Septic tanks             28.95%  dry: Mill Ford, North Jetty; wet: Mill Ford
      Sewage works             23.59%  dry: Mill Ford, North Jetty; wet: North Jetty
      Storm drain               2.69%  North Jetty
      Marina                    2.00%  NOT COVERED: needs more stations
      """)

    expect run_command("stations heron --max 2 --detection 0") == printed("""
      Chose 2 stations of at most 2

      Station      Reach          Covers
      Mill Ford    Mill Creek     Dairy farms (wet only), Sewage works (dry only), Septic tanks
      North Jetty  North Channel  Dairy farms, Sewage works, Septic tanks (dry only), Storm drain (wet only)

      Main source   Share at all beds  Covered by
      Dairy farms              42.77%  dry: North Jetty; wet: Mill Ford, North Jetty
      Septic tanks             28.95%  dry: Mill Ford, North Jetty; wet: Mill Ford
      Sewage works             23.59%  dry: Mill Ford, North Jetty; wet: North Jetty
      Storm drain               2.69%  North Jetty
      Marina                    2.00%  NOT COVERED: needs more stations
      """)
  })
}

test "cover is worth only its own weather's runoff, and each gap has its reason" with scenarios {
  farm_and_drain = """
    estuary salinity=34 decay=0
    reach East volume=1000
    reach West volume=1000
    link East sea flow=0 mixing=10
    link West sea flow=0 mixing=10
    source Farm reach=East load=1728e8/4320e8
    source Drain reach=West load=0/5184e8
    bed "East Bed" reach=East
    bed "West Bed" reach=West
    station Slip reach=East access=yes
    station Quay reach=West access=yes
    """

  with_tool(() => {
    expect run_command("stations - --max 1 --detection 30", input: farm_and_drain) == printed("""
      Chose 1 station of at most 1

      Station  Reach  Covers
      Quay     West   Drain (wet only)

      Main source  Share at all beds  Covered by
      Farm                    53.85%  dry: NOT COVERED: no station can pick it out; wet: NOT COVERED: needs more stations
      Drain                   46.15%  Quay
      """)
  })
}

test "a source that's only watched in dry weather isn't shown as simply covered" with scenarios {
  creek = """
    estuary salinity=34 decay=0
    reach Creek volume=1000
    reach Bay volume=1000
    river Brook reach=Creek flow=1
    link Creek Bay flow=1 mixing=0
    link Bay sea flow=1 mixing=9
    source Tanks reach=Creek load=864e8
    source Drain reach=Bay load=0/16416e8
    bed Bank reach=Creek
    bed Flats reach=Bay
    station Ford reach=Creek access=no
    station Jetty reach=Bay access=yes
    """

  with_tool(() => {
    expect run_command("stations - --max 2", input: creek) == printed("""
      Chose 1 station of at most 2

      Station  Reach  Covers
      Jetty    Bay    Tanks (dry only), Drain (wet only)

      Main source  Share at all beds  Covered by
      Tanks                   53.66%  dry: Jetty; wet: NOT COVERED: only inaccessible stations can pick it out
      Drain                   46.34%  Jetty
      """)
  })
}

test "a spare visit goes to a source that's unwatched in one weather, however faint"
    with scenarios {
  // Buoy sees both sources in wet weather, but Drain swamps Farm's trace there in dry.
  faint = fork.replace("864e8/", "1e-9/").replace("0/1728e8", "1728e8").replace("=no", "=yes")
  with_tool(() => {
    expect run_command("stations - --max 3 --detection 0", input: faint).stdout.starts_with("""
      Chose 2 stations of at most 3

      Station  Reach  Covers
      Buoy     Mouth  Farm (wet only), Drain
      Weir     Head   Farm
      """)
  })
}

test "small farms that together bring most of a bed's runoff are pointed out" with scenarios {
  var farms = heron.utf8_lossy().lines().filter(line => not line.contains("Dairy farms")).join("\n")
  for at in 1..=10 {
    farms.add("\nsource Farm{at} reach=\"Upper Heron\" load=4e10/9e11")
  }

  with_tool(() => {
    expect run_command("stations - --max 6", input: farms) == printed("""
      Chose 3 stations of at most 6

      Station      Reach          Covers
      Mill Ford    Mill Creek     Sewage works (dry only), Septic tanks
      North Jetty  North Channel  Sewage works, Septic tanks (dry only), Storm drain (wet only)
      South Slip   South Channel  Sewage works, Marina

      Main source   Share at all beds  Covered by
      Septic tanks             28.94%  dry: Mill Ford, North Jetty; wet: Mill Ford
      Sewage works             23.59%  dry: Mill Ford, North Jetty, South Slip; wet: North Jetty, South Slip
      Storm drain               2.69%  North Jetty
      Marina                    1.99%  South Slip

      Bed           Weather  From sources that aren't main
      Heron Flats   dry                             15.67%
      Heron Flats   wet                             70.19%
      Mill Bank     wet                             20.96%
      Oyster Point  dry                             12.56%
      Oyster Point  wet                             46.80%
      Cockle Sands  wet                             53.80%
      """)

    expect run_command("stations - --max 6 --share 100", input: farms)
      == printed("No source supplies 100.00% of the runoff at any bed, so no stations are chosen.")
  })
}

test "a source that's only main in wet weather counts among the others in dry" with scenarios {
  small_sources = """
    estuary salinity=34 decay=0
    reach East volume=1000
    reach West volume=1000
    link East sea flow=0 mixing=10
    link West sea flow=0 mixing=10
    source Farm reach=East load=7776e8/4320e8
    source Drain reach=East load=432e8/4320e8
    source Boats reach=East load=432e8/0
    source Works reach=West load=12312e8
    source Tanks reach=West load=648e8
    bed "East Bed" reach=East
    bed "West Bed" reach=West
    station Slip reach=East access=yes
    station Quay reach=West access=yes
    """

  with_tool(() => {
    expect run_command("stations - --max 2", input: small_sources) == printed("""
      Chose 2 stations of at most 2

      Station  Reach  Covers
      Quay     West   Works
      Slip     East   Farm, Drain (wet only)

      Main source  Share at all beds  Covered by
      Works                   57.00%  Quay
      Farm                    28.00%  Slip
      Drain                   11.00%  Slip

      Bed       Weather  From sources that aren't main
      East Bed  dry                             10.00%
      """)
  })
}

test "options that are out of range exit with 2" with scenarios {
  options =
    each("", "--max -1", "--max 1 --share 0", "--max 1 --share 101", "--max 1 --detection -1")
  with_tool(() => { expect run_command("stations fork {options}").exit_code == 2 })
}

test "of two equal sources, neither is main if that takes over half" with scenarios {
  added = "station Quay reach=Bay access=yes"

  with_tool(() => {
    expect run_command("stations - --max 1 --share 50.01", input: "{bay}\n{twins}\n{added}")
      == printed("No source supplies 50.01% of the runoff at any bed, so no stations are chosen.")
  })
}
