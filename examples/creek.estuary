estuary salinity=34 decay=1/0.7
reach "Upper Creek" volume=250000
reach Mouth volume=900000 decay=1.5
river Heron reach="Upper Creek" flow=2/9
link "Upper Creek" Mouth flow=2/9 mixing=6
link Mouth sea flow=2.1/9.2 mixing=40
source Farm reach="Upper Creek" load=1e11/4e12
source Outfall reach=Mouth load=1.5e12/3e12 flow=0.1/0.2
bed Bank reach="Upper Creek"
bed Flats reach=Mouth
station Bridge reach="Upper Creek" access=yes
station Quay reach=Mouth access=yes
measure "UV treatment" source=Outfall cut=99/90 cost=250000
