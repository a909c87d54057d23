# Reviews

## 2027-01-08, after sources that nobody controls
**No bug found.**

### What was tried
- About 16,000 random estuaries, with loops, backward flows, water from the sea and sources that
  aren't controllable, against a separate model in exact fractions. It checked salinities, levels,
  ranks and shares, every choice of stations and of measures, and the targeted cuts against an exact
  linear program. Limits were put on, just above and below what the wildlife brings. The two only
  differed by rounding at the very edge of the billionth. Three reports, each with wildlife within a
  billionth of the limit, warned that the targeted cuts might not be the least.
- Channels, trees, grids and stars with up to 1,000 each of sources, beds and stations, even and
  uneven. `reductions` took at most 5 s, and always showed its cuts to be the least. Searches for
  stations, and among up to 30,000 measures, took under 3 s.
- Odd names and numbers, misspelled `controllable` fields, extreme options, UTF-16, a file twice
  over, one cut short, one behind a link, a report piped back in, and a full disk.

### Known gaps, for the owner to decide
Each follows from README.md or NOTES.md. The likeliest to hurt is first. "Heron" is
examples/heron.estuary, and "the wildfowl" is the source line in README.md.

1. **A station with only a trace can be chosen over one at the bed.** `--detection` is 0 by default,
   so the two are equal, and the file's order decides. Here `stations --max 2` picks only Bridge,
   with 0.000155 per 100 mL, and calls Outfall covered. Quay has 222. Nothing in the report shows
   how faint it is. `--detection 1` picks Quay. Should it be required, or the stronger station
   preferred?

       estuary salinity=34 decay=1
       reach Head volume=5e7
       reach Mid volume=5e7
       reach Mouth volume=1e6
       river R reach=Head flow=20
       link Head Mid flow=20 mixing=0.5
       link Mid Mouth flow=20 mixing=0.5
       link Mouth sea flow=20 mixing=20
       source Outfall reach=Mouth load=1e13
       bed Flats reach=Mouth
       station Bridge reach=Head access=yes
       station Quay reach=Mouth access=yes

2. **One bed that wildlife fouls holds back the cuts for all the others** (the open question in
   NOTES.md). Heron with the wildfowl and `--limit 100` gives no cuts, just for Mill Bank in wet
   weather. Leaving that bed out, as README.md advises, also drops its dry weather, in which the
   limit could be met. The targeted cuts then ask nothing of Septic tanks, which drain onto it.
3. **The level in that refusal is rounded, so it may not work as a limit.** The message says that
   the wildfowl bring 120.74. `--limit 120.74` is then refused, because they "bring 120.74 on their
   own". 120.75 is met.
4. **A link that's given twice counts twice, with no warning,** if it has no net flow to unbalance a
   reach. Adding `link "Mill Creek" Basin flow=0 mixing=4` to Heron, whose link there already has
   that mixing, lowers Mill Bank in wet weather from 349.35 to 283.07.
5. **A file that's cut short in its last line can still be read.** With the wildfowl last,
   losing ` controllable=no` has the equal cut ask 53.14% of the birds. Losing one more character
   makes their wet load 60. A missing final line ending could be warned of.
6. **In a search that's cut short, more money can buy a worse answer.** On an even channel with 300
   beds and 600 measures, a budget of 150000 left 138 beds above, and 156000 left 144. On a grid
   with 300 stations, 2 of the 60 chosen could each be dropped with no loss. All said "cut short".
7. **`bed reach=A Lease #4` is a bed named Lease,** as the rule for comments says. With the name
   first, the line is refused.

Two other gaps seem harmless. Shares only went wrong below 1e-320 per 100 mL, and `beds` took 20 s
on a grid of 100,000 reaches with 20 sources.
