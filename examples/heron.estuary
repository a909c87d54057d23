# Heron Sound: two arms meet in a basin, which drains to the sea on both sides of an island.
# A pair such as 2/9 is the dry-weather value and then the wet-weather one.
estuary salinity=34 decay=1/0.7

reach "Upper Heron"   volume=250000
reach "Lower Heron"   volume=600000
reach "Mill Creek"    volume=120000  decay=0.6/0.4  # muddy, so less sunlight gets in
reach Basin           volume=2000000
reach "North Channel" volume=1200000
reach "South Channel" volume=900000

river Heron reach="Upper Heron" flow=2/9
river Mill  reach="Mill Creek"  flow=0.3/1.5

link "Upper Heron"   "Lower Heron"   flow=2/9      mixing=6
link "Lower Heron"   Basin           flow=2.1/9.2  mixing=18
link "Mill Creek"    Basin           flow=0.3/1.5  mixing=4
link Basin           "North Channel" flow=1.6/7    mixing=35
link Basin           "South Channel" flow=0.8/3.7  mixing=20
link "North Channel" sea             flow=1.6/7    mixing=90
link "South Channel" sea             flow=0.8/3.7  mixing=45

source "Dairy farms"  reach="Upper Heron"   load=4e11/9e12
source "Sewage works" reach="Lower Heron"   load=1.5e12/3e12  flow=0.1/0.2
source "Septic tanks" reach="Mill Creek"    load=3e11/1.2e12
source Marina         reach="South Channel" load=5e11
source "Storm drain"  reach="North Channel" load=0/2e12

bed "Heron Flats"  reach="Lower Heron"
bed "Mill Bank"    reach="Mill Creek"
bed "Oyster Point" reach="North Channel"
bed "Cockle Sands" reach="South Channel"

station "Heron Bridge" reach="Upper Heron"   access=yes
station "Town Quay"    reach="Lower Heron"   access=yes
station "Mill Ford"    reach="Mill Creek"    access=yes
station "Basin Buoy"   reach=Basin           access=no  # needs a boat
station "North Jetty"  reach="North Channel" access=yes
station "South Slip"   reach="South Channel" access=yes

measure "Stream fencing" source="Dairy farms"  cut=70/45 cost=90000
measure "Slurry stores"  source="Dairy farms"  cut=10/50 cost=350000
measure "Farm wetlands"  source="Dairy farms"  cut=80/60 cost=600000
measure "UV treatment"   source="Sewage works" cut=99/90 cost=250000
measure "Tank repairs"   source="Septic tanks" cut=60/40 cost=40000
measure "Mains sewer"    source="Septic tanks" cut=95    cost=900000
measure Pump-out         source=Marina         cut=80    cost=15000
measure "Storm tank"     source="Storm drain"  cut=0/70  cost=200000
