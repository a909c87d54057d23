// The estuary files that several commands' tests share.

pub const heron: [u8] = embed "../examples/heron.estuary"

// A line to add to Heron.
pub const wildfowl = `source Wildfowl reach="Mill Creek" load=4e11/6e11 controllable=no`

// Small enough to work by hand. Head holds Farm's runoff at 100 in dry weather and 400 in wet, and
// Side's clean water halves that in Mouth, where Drain adds 100 in wet weather.
pub const fork = """
  estuary salinity=30 decay=0
  reach Head volume=1000
  reach Side volume=1000
  reach Mouth volume=1000
  river Avon reach=Head flow=1
  river Brook reach=Side flow=1
  link Head Mouth flow=1 mixing=0
  link Side Mouth flow=1 mixing=0
  link Mouth sea flow=2 mixing=0
  source Farm reach=Head load=864e8/3456e8
  source Drain reach=Mouth load=0/1728e8
  bed Clean reach=Side
  bed Outer reach=Mouth
  bed Inner reach=Head
  station Weir reach=Head access=yes
  station Buoy reach=Mouth access=no
  """

// Nothing decays, so the dead end holds just what Pool does, which is exactly 100.
pub const dead_end = """
  estuary salinity=30 decay=0
  reach Pool volume=1000
  reach Cove volume=1000
  link Cove Pool flow=0 mixing=2
  link Pool sea flow=0 mixing=1
  source Farm reach=Pool load=864e8
  bed Inner reach=Cove
  bed Outer reach=Pool
  station Slip reach=Cove access=yes
  """

// Cove holds exactly 100.
pub const cove = """
  estuary salinity=30 decay=0
  reach Cove volume=1000
  link Cove sea flow=1 mixing=9
  source Farm reach=Cove load=8.64e11 flow=1
  bed Flats reach=Cove
  """

// Flats gets exactly 10 from Geese and 40 from Outfall.
pub const geese = """
  estuary salinity=34 decay=0
  reach Creek volume=1000
  reach Bay volume=5000
  link Creek Bay flow=0 mixing=1
  link Bay sea flow=0 mixing=1
  source Geese reach=Creek load=432e7 controllable=no
  source Outfall reach=Bay load=3456e7
  bed Flats reach=Creek
  """

// It has no sources yet. A load of 864e9 brings exactly 100 to Flats.
pub const bay = """
  estuary salinity=34 decay=0
  reach Bay volume=1e6
  link Bay sea flow=0 mixing=10
  bed Flats reach=Bay
  """

// Two lines to add to the bay.
pub const twins = """
  source North reach=Bay load=864e9
  source South reach=Bay load=864e9
  """
