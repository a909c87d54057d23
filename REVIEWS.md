# Reviews

## 2027-01-08, after sources that nobody controls
**No bug found.**

### What was tried
- About 16,000 random estuaries, with loops, backward flows, water from the sea and sources that
  aren't controllable, against a separate model in exact fractions. It checked salinities, levels,
  ranks and shares, every choice of stations and of measures, and the targeted cuts against an exact
  linear program. Limits were put on, just above and below what the wildlife brings. The two only
  differed by rounding at the very edge of the billionth. Three reports, each with wildlife within a
  billionth of the limit, warned that the targeted cuts might not be the least.
- Channels, trees, grids and stars with up to 1,000 each of sources, beds and stations, even and
  uneven. `reductions` took at most 5 s, and always showed its cuts to be the least. Searches for
  stations, and among up to 30,000 measures, took under 3 s.
- Odd names and numbers, misspelled `controllable` fields, extreme options, UTF-16, a file twice
  over, one cut short, one behind a link, a report piped back in, and a full disk.

### Known gaps, for the owner to decide
Each follows from README.md or NOTES.md. The likeliest to hurt is first. "Heron" is
examples/heron.estuary, and "the wildfowl" is the source line in README.md.

1. **A station with only a trace can be chosen over one at the bed.** `--detection` is 0 by default,
   so the two are equal, and the file's order decides. Here `stations --max 2` picks only Bridge,
   with 0.000155 per 100 mL, and calls Outfall covered. Quay has 222. Nothing in the report shows
   how faint it is. `--detection 1` picks Quay. Should it be required, or the stronger station
   preferred?

       estuary salinity=34 decay=1
       reach Head volume=5e7
       reach Mid volume=5e7
       reach Mouth volume=1e6
       river R reach=Head flow=20
       link Head Mid flow=20 mixing=0.5
       link Mid Mouth flow=20 mixing=0.5
       link Mouth sea flow=20 mixing=20
       source Outfall reach=Mouth load=1e13
       bed Flats reach=Mouth
       station Bridge reach=Head access=yes
       station Quay reach=Mouth access=yes

2. **One bed that wildlife fouls holds back the cuts for all the others** (the open question in
   NOTES.md). Heron with the wildfowl and `--limit 100` gives no cuts, just for Mill Bank in wet
   weather. Leaving that bed out, as README.md advises, also drops its dry weather, in which the
   limit could be met. The targeted cuts then ask nothing of Septic tanks, which drain onto it.
3. **The level in that refusal is rounded, so it may not work as a limit.** The message says that
   the wildfowl bring 120.74. `--limit 120.74` is then refused, because they "bring 120.74 on their
   own". 120.75 is met.
4. **A link that's given twice counts twice, with no warning,** if it has no net flow to unbalance a
   reach. Adding `link "Mill Creek" Basin flow=0 mixing=4` to Heron, whose link there already has
   that mixing, lowers Mill Bank in wet weather from 349.35 to 283.07.
5. **A file that's cut short in its last line can still be read.** With the wildfowl last,
   losing ` controllable=no` has the equal cut ask 53.14% of the birds. Losing one more character
   makes their wet load 60. A missing final line ending could be warned of.
6. **In a search that's cut short, more money can buy a worse answer.** On an even channel with 300
   beds and 600 measures, a budget of 150000 left 138 beds above, and 156000 left 144. On a grid
   with 300 stations, 2 of the 60 chosen could each be dropped with no loss. All said "cut short".
7. **`bed reach=A Lease #4` is a bed named Lease,** as the rule for comments says. With the name
   first, the line is refused.

Two other gaps seem harmless. Shares only went wrong below 1e-320 per 100 mL, and `beds` took 20 s
on a grid of 100,000 reaches with 20 sources.

## 2027-01-08, a second look, where the first didn't go
**No bug found.**

### What was tried
- Lopsided files: 30,000 equal sources at one bed, 50,000 sources in six reaches, and 50,000 each of
  beds and stations. Wheels, layered grids, 400 reaches that are all linked, and 5,000 sources on a
  grid. Each took under 10 s. Choosing among 3,000 stations for 3,000 sources took 28 s.
- `reductions` on 12,000 random estuaries, many with nearly identical beds, with mixing from 1e-3 to
  1e9 and loads from 1 to 1e20. None panicked, or warned that its cuts might not be the least.
- 4,000 estuaries, each rewritten with its lines shuffled, links turned around, and dry and wet
  swapped. The beds' exposures, the total cuts, the number of stations, and the measures' cost and
  beds within all agreed.
- 700 choices among 24 to 90 measures. Nine were cut short, and no better choice was found for them.
- Names with joiners, right-to-left text, quotes and `=`, numbers of up to 100,000 digits, repeated
  options, a folder as the file, and closed standard input and output.

### More known gaps, for the owner to decide
Each follows from README.md or NOTES.md, or is something that they don't rule out. The likeliest to
hurt is first. "The bay" is these lines:

    estuary salinity=34 decay=0
    reach Bay volume=1e6
    link Bay sea flow=0 mixing=10
    bed Flats reach=Bay

8. **The file's order decides which of two like sources gets the targeted cut.** Add
   `source "Mill Farm" reach="Mill Creek" load=3e11/1.2e12` to Heron, a twin of Septic tanks. With
   `--limit 230`, whichever comes later in the file is asked for 100%, and the other for 26.92%.
   Both ways remove the least load, but the report doesn't say that there was a choice. Should
   such sources share the cut?
9. **Many small sources can be most of the runoff, and go unmentioned by `stations`.** In Heron,
   replace Dairy farms, and its measures, with ten farms of `load=4e10/9e11` in the same reach.
   Together they bring 70% at the worst bed in wet weather, but none is main. `stations --max 6`
   picks 3, shows every main source as covered, and names no farm. Should it say how much of the
   runoff is from sources that aren't main?
10. **Measures that compound to more than 99.99% count as 99.99%.** In the bay, give a source
    `load=1e16`, and measures with `cut=99` and `cut=99.9`. Together they'd leave 11.57, but they're
    counted as leaving 115.74. `measures --limit 14` funds neither, says "ABOVE: even with every
    measure", and shows nothing of the rounding. Treatment and then UV could well be that strong.
11. **A file with no sources gets a clean bill.** For the bay alone, `reductions --limit 14` says
    "No reductions are needed", and exits with 0. A file with no beds is refused, and this could be.
12. **A search that's cut short can say "needs more budget" when the budget is enough.** Add these
    lines to the bay, with the last two repeated for Home1 to Home80. `measures --limit 590 --budget
    200000` chooses nothing, though UV and Fence would bring Flats to 578.70 for just that. It finds
    them if the Pump line is removed. The report does say that it was cut short.

        source Works reach=Bay load=2e12
        source Farm reach=Bay load=2e12
        source Marina reach=Bay load=3e11
        source Drain reach=Bay load=3e11
        measure UV source=Works cut=90 cost=100000
        measure Fence source=Farm cut=90 cost=100000
        measure Pump source=Marina cut=90 cost=5000
        measure Tank source=Drain cut=90 cost=110000
        source Home1 reach=Bay load=5e10
        measure Repair1 source=Home1 cut=90 cost=10000

13. **`cost=250.000` is read as 250,** though a point in a whole number more likely marks thousands.
    `--budget 500.000` is likewise 500.

One more seems harmless, since it took loads that are billions of times apart. An outfall of 1e17
that reached no bed made the targeted cuts in three sources of about 1e7 remove nearly six times the
least load. The report still called them the least, which README.md's 0.01% of all the load allows.
