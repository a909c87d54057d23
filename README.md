# Estuary Runoff Dilution

`estuary` is a command for the staff of a shellfish testing laboratory, who have more possible
sampling sites than they can visit. They describe an estuary in a text file, and it tells them which
shellfish beds get the most polluted runoff, which sources it comes from, and where to take samples
to watch those sources. It also works out how far the sources would have to be cut to meet a limit,
and which projects to fund on a budget.

It does that by solving the steady, tide-averaged spread of salt and runoff through the estuary's
connected stretches of water, called *reaches*, in both dry and wet weather.

## A first run

Build the program from the top of the project:

    stet build -o tmp/estuary

The file examples/creek.estuary describes a creek with two reaches, two sources and two beds. A pair
such as `2/9` gives the value in dry weather, and then in wet.

    estuary salinity=34 decay=1/0.7
    reach "Upper Creek" volume=250000
    reach Mouth volume=900000 decay=1.5
    river Heron reach="Upper Creek" flow=2/9
    link "Upper Creek" Mouth flow=2/9 mixing=6
    link Mouth sea flow=2.1/9.2 mixing=40
    source Farm reach="Upper Creek" load=1e11/4e12
    source Outfall reach=Mouth load=1.5e12/3e12 flow=0.1/0.2
    bed Bank reach="Upper Creek"
    bed Flats reach=Mouth
    station Bridge reach="Upper Creek" access=yes
    station Quay reach=Mouth access=yes
    measure "UV treatment" source=Outfall cut=99/90 cost=250000

`beds` ranks the beds, and shows how many organisms each source brings to 100 mL of their water:

    $ tmp/estuary beds examples/creek.estuary
    Runoff per 100 mL, with beds ranked by their worse weather

    Rank  Bed      Dry     Wet
       1  Bank   27.53  312.53
       2  Flats  30.70  115.22

    Sources at Bank    Dry   Share     Wet   Share
    Farm             11.41  41.45%  293.86  94.03%
    Outfall          16.12  58.55%   18.67   5.97%

    Sources at Flats    Dry   Share    Wet   Share
    Farm               1.43   4.67%  62.24  54.02%
    Outfall           29.27  95.33%  52.98  45.98%

If the lab can make only one visit, `stations` says where to go:

    $ tmp/estuary stations examples/creek.estuary --max 1
    Chose 1 station of at most 1

    Station  Reach  Covers
    Quay     Mouth  Farm (wet only), Outfall

    Main source  Share at all beds  Covered by
    Farm                    75.92%  dry: NOT COVERED: needs more stations; wet: Quay
    Outfall                 24.08%  Quay

## The commands

These run on a larger example:

    tmp/estuary reaches examples/heron.estuary
    tmp/estuary beds examples/heron.estuary
    tmp/estuary stations examples/heron.estuary --max 2
    tmp/estuary reductions examples/heron.estuary --limit 230
    tmp/estuary measures examples/heron.estuary --limit 43 --budget 500000

- `reaches` shows the salinity and runoff in each reach. Adjust the mixing rates until the
  salinities match the ones that you measure.
- `beds` ranks the beds by the higher of their dry and wet concentrations, and gives each source's
  contribution and share at each.
- `stations` picks at most `--max` accessible stations, to cover the main sources. See "Choosing
  stations".
- `reductions` gives two ways to bring every bed within `--limit` in both kinds of weather: the
  smallest equal cut at every controllable source, and the targeted cuts that remove the least load.
  See "Sources that nobody controls".
- `measures` chooses whole projects that bring the most beds within `--limit`, for at most
  `--budget`. See "Choosing measures".

A level that's over a limit by up to a billionth of it counts as within.

A file named `-` is standard input. The exit code is 1 if the estuary is refused or no reductions
can meet the limit, 2 for a wrong command or a file that can't be read, and 3 if the output couldn't
be written.

## Describing an estuary

Lines can be in any order. A flow, mixing rate, load, decay or cut is either `DRY/WET` or one number
for both.

Outside quotes, a `#` at the start of a line or after white space begins a comment. Anywhere else
it's part of its word, so `Lease#4` and `"Lease #5"` are names, and `volume=1000#rough` is refused.

| Line | Fields |
|-|-|
| `estuary` | `salinity` of the sea, and the runoff's usual first-order `decay` rate, per day |
| `reach NAME` | `volume` in m³, and optionally its own `decay` |
| `river NAME` | the `reach` that it enters, and its `flow` of clean fresh water in m³/s |
| `link FROM TO` | the net `flow`, which is negative if it runs backward, and the `mixing` that the tide carries each way, both in m³/s. Either end may be `sea`, and links may form loops |
| `source NAME` | its `reach`, its `load` in organisms a day, and optionally a `flow` of fresh water, and `controllable=yes` or `controllable=no` |
| `bed NAME` | its `reach` |
| `station NAME` | its `reach`, and `access=yes` or `access=no` |
| `measure NAME` | its `source`, the `cut` in that source's load as a percentage from 0 to 100 with at most two decimals, and its `cost`, a whole number from 0 to 1e12 |

In each kind of weather, the flows into each reach have to equal the flows out exactly, and its
water has to have a way to the sea. Each reach is taken to be well mixed, and the sea to be free of
runoff. Concentrations are organisms per 100 mL. To describe a polluted river, add a source in the
reach that it enters.

## Choosing stations

A *main source* supplies at least 10% of the runoff at some bed, or the share that `--share` gives.
A station *covers* it if, in the same weather, it supplies that share there too, and at least
`--detection` per 100 mL. That's 1 by default, since a sample can't show less than one organism, and
may be 0. The shares that decide are rounded as they are in `beds`.

A source needs cover in each kind of weather in which it's main, from one station or from different
ones. That cover is worth what the source then brings to all the beds, and counts once however many
stations give it. The choice is the one that's worth most, with the fewest stations. A hard search
may be cut short after a few seconds with the best that it has found, and the report then says so.

"Covered by" names the chosen stations that cover a source when it's main, or says why there are
none. If that depends on the weather it gives both, as in
`dry: Mill Ford, North Jetty; wet: Mill Ford`.

A station's *strength* is what the sources that it covers bring there, added up over the weathers in
which it covers them. A station is never chosen if an unchosen accessible one, stronger by more than
a billionth, could take its place with no cover lost. Worth, and then the fewest stations, come
first. So strength never earns an extra visit, but raising `--detection` can.

Many small sources can add up. So the report ends with a table of each bed and weather in which the
sources that aren't main in that weather together supply at least `--share`, if there are any. It
adds up the shares that `beds` prints, lists the beds in the same order, and doesn't affect the
choice. If no source is main at all, the report is one line that says so.

## Sources that nobody controls

Wildfowl and seals foul the beds too, but nobody can be told to cut their load:

    source Wildfowl reach="Mill Creek" load=4e11/6e11 controllable=no

The field is `yes` or `no`, for both kinds of weather at once, and `yes` if it's left out. In
`reductions`, such a source keeps its whole load, and its row shows 0.00% in both columns. The
controllable sources make up for it. Its runoff counts in every level, and its load counts in "(all
the load)", so that row can be below the equal cut.

If such sources put a bed exactly on the limit, it can still be met, by stopping the others. If they
put it above, no cuts can meet the limit. `reductions` then prints none, and exits with 1. Its
messages name each such bed and weather, and the level that those sources bring. That's rounded up,
to the least number that the bed could meet as a limit, so the highest of them is never refused. To
get cuts for the other beds, leave those beds out of the file. Beware that leaving a bed out drops
it in both kinds of weather, even if only one was named, so those cuts may leave it above the limit
in the other too.

The other commands answer as they would without the field. A measure on such a source, like a fence
against geese, still counts in `measures`.

## Choosing measures

A measure is done whole or not at all, and leaves its source's water alone. Measures on one source
compound, so two of 50% make 75%. In each weather the combined cut is rounded down, once, to a
hundredth of a percent, so a combined cut short of 100% counts as at most 99.99%. That cut is
printed, and decides the choice, the levels and which beds are within. The other commands refuse a
bad measure line, and otherwise ignore measures.

A bed is within the limit only if it meets it in both kinds of weather. The budget is a whole
number, 0 or more, and without one there's no ceiling. Of the affordable choices, `measures` takes
the one with the most beds within, then the lowest cost, and then the fewest measures.

The report lists the chosen measures and their sources' combined cuts, if there are any. Then it
lists every bed, in the order of `beds`, with its levels now and after, and the first of these
that's true. The exit code is 0 even if beds stay above.
- `already within`
- `brought within`
- `ABOVE: needs more budget`, if all the measures together would bring it within
- `ABOVE: all measures would do, but for rounding`, if they would with their combined cuts unrounded
- `ABOVE: even with every measure`

With up to 20 measures and 50 beds the search always finishes. Beyond that it may stop after a few
seconds with the best that it has found, and the report's third line then says so.

## Known limits

- Of like sources, the file's order decides which gets the targeted cut. The report doesn't say that
  there was a choice.
- When the search for measures is cut short, "needs more budget" can be untrue, since it may have
  missed a choice that's affordable. More money can then also buy a worse answer.
- A point is always a decimal point, so `cost=250.000` is 250, and `--budget 500.000` is 500.
- A link that's given twice counts twice, with no warning. Links between the same two places are
  separate channels, so their mixing adds up.
- A file that has lost the end of its last line may still be read. A source there could lose its
  `controllable=no`, or the last digits of its load.
- Shares aren't reliable below about 1e-300 per 100 mL.

## Speed

With 200 each of sources, beds and stations, a command takes about 0.1 s for 10,000 branching
reaches, and 1 to 2 s if they form a grid. With 1,000 each and 100,000 branching reaches it takes
up to 7 s, but a grid that large takes minutes. A hard choice of stations adds about 5 s. One among
20 measures adds under 1 s, and one among hundreds, or 2,000, adds 1 to 4 s.

## What's proved

The compiler proves the statements below for every input. They're about the calculations, and not
about reading the file or printing the answers, and they don't show that a run can't stop with a
panic. The sums that judge cuts and measures round only toward safety, by about 1e-14 of the limit
for each source.

- **Concentrations.** No concentration or salinity is negative.
- **Balance.** An estuary with a reach whose flows don't balance is never solved, and the refusal
  names just those reaches, with the true surplus or shortfall. One that balances is never refused
  as unbalanced.
- **A way to the sea.** A balanced estuary is refused just when, in either weather, it has a reach
  from which no chain of links carries water to the sea. The refusal names those reaches and no
  others.
- **Ranking.** Each bed is ranked once, and never below one whose total is lower by more than a
  billionth. Its contributions are what the solver gives in the bed's reach, for each source alone.
- **Shares.** Whenever a source contributes at a bed, the shares there total exactly 100%. None is
  negative, and a source that contributes nothing has none. Each is within 0.01% of its exact
  proportion, and at most 0.01% above the share of any source that contributes as much.
- **Main sources and cover.** Which sources are main, and which stations cover them in which
  weather, are as described in "Choosing stations".
- **Stations.** Those chosen are distinct, accessible and no more than the maximum. If they're
  fewer, no main source goes unwatched in any weather in which an accessible station covers it.
  Cover for a main source counts once in each weather, and is always worth something. Going by the
  worths and strengths that were worked out, no permitted choice is worth more, or as much with
  fewer stations, unless the search was cut short. Even if it was, no chosen station could be
  swapped for an accessible one that's stronger by more than a billionth without losing cover.
- **Covered by.** It names just the chosen stations that cover the source, or gives the true reason
  why none does. Dry and wet are given separately just when the source is main in both and they
  differ.
- **Reductions.** When cuts are given, both sets bring every bed that's above the limit within it,
  in both kinds of weather. Neither the equal cut nor any one targeted cut could be 0.01% smaller,
  and no targeted cut falls on a source that reaches no such bed.
- **Sources that nobody controls.** Neither set of cuts asks anything of one, and the equal cut is
  the same at all the others. A limit is refused just when no cuts in the controllable sources could
  meet it, and so never if every source is controllable. The refusal names each bed and weather that
  would stay above, and no others. A limit that's at least the highest of its levels is never
  refused.
- **Measures.** Those chosen are distinct, their cost is added up correctly, and it's never above
  the budget. Each combined cut is the exact one, rounded down once. A bed counts as within the
  limit just when, in each kind of weather, it already is or those cuts bring it within. Given
  whether the unrounded cuts would do, its result is the one that "Choosing measures" describes.
- **The search for measures.** Unless it was cut short, no affordable choice has more beds within,
  or as many for less money, or as many for the same money with fewer measures. It's never cut short
  with up to 20 measures and 50 beds. Even when it is, no chosen measure could be dropped without
  losing a bed, and no bed "needs more budget" if all the measures together are affordable.

## What's checked on every run

- No concentration is infinite or NaN. The arithmetic panics at an overflow, and it's proved that
  none gets past that check.
- The targeted cuts remove the least load, to within 0.01% of all the controllable load, and a
  millionth more for error. If that can't be shown, the report says so.

## What's only tested

- **Input.** Reading the file and the options, and passing them on, are only tested. That includes
  that a name with `#` in it is read whole, that `controllable=yes` changes no answer, and that
  `controllable=no` changes only `reductions`.
- **Concentrations.** Tests check that they're the right ones, and that no runoff appears or
  vanishes, against the balance of each reach and of the whole estuary, sums done by hand and the
  textbook solution for a long channel. They also check that the solver never divides by zero, and
  that no file causes an overflow.
- **Ranking.** Adding up a bed's contributions, and the order of ties, are only tested.
- **Stations.** Tests cover how much cover is worth, how a station's strength is added up, the order
  of the stations, and the table of runoff from sources that aren't main. They check that a search
  that's cut short does as well as taking the best station each time, and keeps none that could be
  dropped without losing cover.
- **Reductions.** Counting the beds above the limit is only tested, and so is the answer "No
  reductions are needed", which skips the proved calculation. So are the check that the targeted
  cuts are the least, and how much of the limit is left for the controllable sources. Those cuts are
  compared with nearby rivals, in exact arithmetic. Tests also check that each level in a refusal is
  the least that could be met, and is printed exactly.
- **Measures.** Whether the unrounded cuts would do is tested against exact arithmetic. That a
  search that's cut short starts from a good choice is tested on one case whose best is known, and
  nothing bounds how far from the best it may be.
- **Reports.** All that's printed is only tested, including a bed's levels after its cuts or
  measures. The reports of generated estuaries are read back, the stations are compared with every
  other choice, and the estuary is solved again with the printed cuts made.

## Finding your way in the code

Run `stet prove --thorough` and then `stet test --thorough --scripts` to check a change. NOTES.md
has the rules that must always hold. These are the modules in src/:

| Job | Modules |
|-|-|
| The command line and what's printed | main, report, refusals, notation |
| Reading and checking a file | statement, reader, layout, estuary, drainage |
| Solving it, and ranking the beds | transport, solution, exposure |
| `stations` | items, main_sources, survey, sampling, cover, coverage, remainders |
| `reductions` | reduction, obstacles, excess, packing |
| `measures` | funding, scheme, guess, compound, unrounded |
| Judging cuts, for both of those | burden, ledger |
| Basic types | amount, percent, weather |

The lemmas are in src/proofs/. A module's tests are beside it. Each command also has cases in
src/commands/, and tests on generated estuaries in src/reports/. The scripts in test/ run the built
program.
