# Estuary Runoff Dilution

`estuary` solves the steady, tide-averaged spread of salt and runoff through a branching estuary, in
dry and wet weather. It shows what each source contributes at each shellfish bed, picks sampling
stations, works out the reductions that meet a limit, and chooses measures to fund on a budget.

    stet build -o tmp/estuary
    tmp/estuary reaches examples/heron.estuary
    tmp/estuary beds examples/heron.estuary
    tmp/estuary stations examples/heron.estuary --max 2
    tmp/estuary reductions examples/heron.estuary --limit 230
    tmp/estuary measures examples/heron.estuary --limit 43 --budget 500000

- `reaches` shows the salinity and runoff in each reach. Adjust the mixing rates until the
  salinities match the ones that you measure.
- `beds` ranks the beds by the higher of their dry and wet concentrations, and gives each source's
  contribution and share at each. Shares aren't reliable below about 1e-300 per 100 mL.
- `stations` picks at most `--max` accessible stations. A *main source* supplies at least 10% of the
  runoff at some bed (`--share`). A station *covers* it if, in the same weather, it supplies that
  share there too, and at least `--detection` per 100 mL. That's 1 by default, since a sample can't
  show less than one organism, and may be 0. A source needs cover in each kind of weather in which
  it's main, and that cover is worth what it then brings to all the beds. The choice is the one
  that's worth most, with the fewest stations. "Covered by" names the chosen stations that cover a
  source when it's main, or says why there are none. If that depends on the weather it gives both,
  as in `dry: Mill Ford, North Jetty; wet: Mill Ford`. See "Reading the choice of stations".
- `reductions` gives two ways to bring every bed within `--limit` in both kinds of weather: the
  smallest equal cut at every controllable source, and the targeted cuts that remove the least load.
  See "Sources that nobody controls".
- `measures` chooses whole projects that bring the most beds within `--limit`, for at most
  `--budget`. See "Choosing measures".

A file named `-` is standard input. The exit code is 1 if the estuary is refused or no reductions
can meet the limit, 2 for a wrong command or a file that can't be read, and 3 if the output couldn't
be written.

## Describing an estuary

    estuary salinity=34 decay=1/0.7
    reach "Upper Creek" volume=250000
    reach Mouth volume=900000 decay=1.5
    river Heron reach="Upper Creek" flow=2/9
    link "Upper Creek" Mouth flow=2/9 mixing=6
    link Mouth sea flow=2.1/9.2 mixing=40
    source Outfall reach=Mouth load=1.5e12/3e12 flow=0.1/0.2
    bed Flats reach=Mouth
    station Quay reach=Mouth access=yes
    measure "UV treatment" source=Outfall cut=99/90 cost=250000

Lines can be in any order. A flow, mixing rate, load, decay or cut is either `DRY/WET` or one number
for both.

Outside quotes, a `#` at the start of a line or after white space begins a comment. Anywhere else
it's part of its word, so `Lease#4` and `"Lease #5"` are names, and `volume=1000#rough` is refused.

| Line | Fields |
|-|-|
| `estuary` | `salinity` of the sea, and the runoff's usual first-order `decay` rate, per day |
| `reach NAME` | `volume` in m³, and optionally its own `decay` |
| `river NAME` | the `reach` that it enters, and its `flow` of clean fresh water in m³/s |
| `link FROM TO` | the net `flow`, which is negative if it runs backward, and the `mixing` that the tide carries each way, both in m³/s. Either end may be `sea`, and links may form loops |
| `source NAME` | its `reach`, its `load` in organisms a day, and optionally a `flow` of fresh water, and `controllable=yes` or `controllable=no` |
| `bed NAME` | its `reach` |
| `station NAME` | its `reach`, and `access=yes` or `access=no` |
| `measure NAME` | its `source`, the `cut` in that source's load as a percentage from 0 to 100 with at most two decimals, and its `cost`, a whole number from 0 to 1e12 |

The flows into each reach have to equal the flows out exactly, and its water has to have a way to
the sea. Each reach is taken to be well mixed, and the sea to be free of runoff. Concentrations are
organisms per 100 mL. To describe a polluted river, add a source in the reach that it enters.

## Reading the choice of stations

A station's *strength* is what the sources that it covers bring there, added up over the weathers in
which it covers them. A station is never chosen if an unchosen accessible one, stronger by more than
a billionth, could take its place with no cover lost. Worth, and then the fewest stations, come
first. So strength never earns an extra visit, but raising `--detection` can.

Many small sources can add up. So the report ends with a table of each bed and weather in which the
sources that aren't main in that weather together supply at least `--share`, if there are any. It
adds up the shares that `beds` prints, lists the beds in the same order, and doesn't affect the
choice. If no source is main at all, the report is one line that says so.

## Sources that nobody controls

Wildfowl and seals foul the beds too, but nobody can be told to cut their load:

    source Wildfowl reach="Mill Creek" load=4e11/6e11 controllable=no

The field is `yes` or `no`, for both kinds of weather at once, and `yes` if it's left out. In
`reductions`, such a source keeps its whole load, and its row shows 0.00% in both columns. The
controllable sources make up for it. Its runoff counts in every level, and its load counts in "(all
the load)", so that row can be below the equal cut.

If such sources put a bed above the limit on their own, no cuts can meet it. `reductions` then
prints none, and exits with 1. Its messages name each such bed and weather, and the level that those
sources bring. That's rounded up, to the least number that the bed could meet as a limit, so the
highest of them is never refused. To get cuts for the other beds, leave those beds out of the file.
Beware that leaving a bed out drops it in both kinds of weather, even if only one was named, so
those cuts may leave it above the limit in the other too.

The other commands answer as they would without the field. A measure on such a source, like a fence
against geese, still counts in `measures`.

## Choosing measures

A measure is done whole or not at all, and leaves its source's water alone. Measures on one source
compound, so two of 50% make 75%. In each weather the combined cut is rounded down, once, to a
hundredth of a percent, so a combined cut short of 100% counts as at most 99.99%. That cut is
printed, and decides the choice, the levels and which beds are within. The other commands refuse a
bad measure line, and otherwise ignore measures.

A bed is within the limit only if it meets it in both kinds of weather. The budget is a whole
number, 0 or more, and without one there's no ceiling. Of the affordable choices, `measures` takes
the one with the most beds within, then the lowest cost, and then the fewest measures.

The report lists the chosen measures and their sources' combined cuts, if there are any. Then it
lists every bed, in the order of `beds`, with its levels now and after, and the first of these
that's true. The exit code is 0 even if beds stay above.
- `already within`
- `brought within`
- `ABOVE: needs more budget`, if all the measures together would bring it within
- `ABOVE: all measures would do, but for rounding`, if they would with their combined cuts unrounded
- `ABOVE: even with every measure`

With up to 20 measures and 50 beds the search always finishes. Beyond that it may stop after a few
seconds with the best that it has found, and the report's third line then says so.

## What's proved, checked and tested

The proofs cover the calculations. Reading the file and the options, passing them on, and printing
the answers are only tested. The proofs don't show that a run can't stop with a panic.

A level that's over a limit by up to a billionth of it counts as within. The sums that judge cuts
and measures round only toward safety, by about 1e-14 of the limit for each source.

Proved, for every input:
- **Concentrations.** No concentration or salinity is negative. That they're the right ones is only
  tested.
- **Balance.** An estuary with a reach whose flows don't balance is never solved, and the refusal
  names just those reaches, with the true surplus or shortfall. One that balances is never refused
  as unbalanced.
- **A way to the sea.** A balanced estuary is refused just when, in either weather, it has a reach
  from which no chain of links carries water to the sea. The refusal names those reaches and no
  others. That the solver then never divides by zero is only tested.
- **Ranking.** Each bed is ranked once, and never below one that's less exposed by more than a
  billionth. Its contributions are what the solver gives in the bed's reach, for each source alone.
  Adding them up, and the order of ties, are only tested.
- **Shares.** Whenever a source contributes at a bed, the shares there total exactly 100%. None is
  negative, and a source that contributes nothing has none. Each is within 0.01% of its exact
  proportion, and at most 0.01% above the share of any source that contributes as much.
- **Main sources and cover.** Which sources are main, and which stations cover them in which
  weather, are as described under `stations`, going by shares that are rounded as in `beds`.
- **Stations.** Those chosen are distinct, accessible and no more than the maximum. If they're
  fewer, no main source goes unwatched in any weather in which an accessible station covers it.
  Unless the search was cut short, no permitted choice is worth more, or as much with fewer
  stations. Even if it was, no chosen station could be swapped for an accessible one that's stronger
  by more than a billionth without losing cover. Cover for a main source counts once in each
  weather, and is always worth something. How much it's worth, adding up a station's strength, and
  the order of the stations are only tested.
- **Covered by.** It names just the chosen stations that cover the source, or gives the true reason
  why none does. Dry and wet are given separately just when the source is main in both and they
  differ.
- **Reductions.** Both sets of cuts bring every bed that's above the limit within it, in both kinds
  of weather. Neither the equal cut nor any one targeted cut could be 0.01% smaller, and no targeted
  cut falls on a source that reaches no such bed. Counting the beds above the limit is only tested,
  and so is the answer "No reductions are needed", which skips the proved calculation.
- **Sources that nobody controls.** Neither set of cuts asks anything of one, and the equal cut is
  the same at all the others. A limit is refused just when no cuts in the controllable sources could
  meet it, and so never if every source is controllable. The refusal names each bed and weather that
  would stay above, and no others. A limit that's at least the highest of its levels is never
  refused. That each level is the least such number, and is printed exactly, is only tested.
- **Measures.** Those chosen are distinct, their cost is added up correctly, and it's never above
  the budget. Each combined cut is the exact one, rounded down once. A bed counts as within the
  limit just when, in each kind of weather, it already is or those cuts bring it within. Its result
  is the true one of the five, given whether the unrounded cuts would do. Working that out is only
  tested, against exact arithmetic.
- **The search for measures.** Unless it was cut short, no affordable choice has more beds within,
  or as many for less money, or as many for the same money with fewer measures. It's never cut short
  with up to 20 measures and 50 beds. Even when it is, no chosen measure could be dropped without
  losing a bed, and no bed "needs more budget" if all the measures together are affordable.

Checked on every run:
- No concentration is infinite or NaN. The arithmetic panics at an overflow, and it's proved that
  none gets past that check. That no file can cause one is only tested.
- The targeted cuts remove the least load, to within 0.01% of all the controllable load, and a
  millionth more for error. If that can't be shown, the report says so. The check itself is only
  tested, and so is working out how much of the limit is left for the controllable sources.

Only tested:
- Reading the file, including that a name with `#` in it is read whole.
- The concentrations themselves, and that no runoff appears or vanishes: against the balance of each
  reach and of the whole estuary, sums done by hand and the textbook solution for a long channel.
- The targeted cuts against nearby rivals, in exact arithmetic.
- That `controllable=yes` changes no answer, and that `controllable=no` changes only `reductions`.
- The table of runoff from sources that aren't main, against the printed report of `beds`.
- That a search for stations that's cut short does as well as taking the best one each time, and
  keeps no station that could be dropped without losing cover.
- That a search for measures that's cut short starts from a good choice, on one case whose best is
  known. Nothing bounds how far from the best it may be.
- The levels that are printed for a bed after its cuts or measures.
- The printed reports. Those of generated estuaries are read back, the stations are compared with
  every other choice, and the estuary is solved again with the printed cuts made.

With 200 each of sources, beds and stations, a command takes about 0.1 s for 10,000 branching
reaches, and 1 to 2 s if they form a grid. With 1,000 each and 100,000 branching reaches it takes
up to 7 s, but a grid that large takes minutes. A hard choice of stations adds about 5 s. One among
20 measures adds under 1 s, and one among hundreds, or 2,000, adds 1 to 4 s.
