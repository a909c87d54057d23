# Notes

## Open questions about the spec
None.

## Rules that must always hold
1. A concentration is never negative, infinite or NaN.
2. A reach whose water flows don't balance, or that has no way to the sea, is refused by name.
3. Nothing appears or vanishes: all the runoff that enters either decays or goes out to sea.
4. The sources' shares at an affected bed total exactly one hundred percent, and are in proportion
   to what they contribute.
5. No bed is ranked below one that's less exposed, unless they tie, and none is left out.
6. Chosen stations are distinct, accessible and never more numerous than the lab allows. While
   there's a visit to spare, no main source goes unwatched in any weather in which an accessible
   station covers it.
7. The reductions, as printed, bring every bed within the limit in both dry and wet weather.
8. The report never shows a source as simply covered when it's unwatched in a weather in which it's
   main.
9. A name with `#` in its middle or at its end is never read as a shorter name.
10. The chosen measures are distinct, and never cost more than the budget.
11. A bed is shown as within the limit just when the measures' cuts, as printed, keep it within in
    both kinds of weather.
12. Unless the report says that the search was cut short, no affordable choice of measures has more
    beds within the limit, or as many for less money.
13. Even if it was cut short, no chosen measure could be dropped without losing a bed, and no bed
    "needs more budget" if all the measures together are affordable.
14. `reductions` never asks for a cut from a source that isn't controllable.
15. A file in which every source is controllable gets the same answers as one without that field.
16. No chosen station could be swapped for a stronger one without losing cover, even if the search
    was cut short.
17. A bed reads "even with every measure" only if all the measures, unrounded, would leave it above
    the limit.
18. The highest level in a refusal, given as the limit, is never refused.

## Other rules that a user would notice
- A line, and any comment on it, ends at LF, CR LF, CR or any other of Unicode's line endings.
- Names are case-sensitive, and are unique within their kind. No reach can be named `sea`.
- A flow or mixing rate has at most nine decimals and is at most 9e9, so that it's exact. Other
  numbers in the file are at most 1e50, so that nothing overflows.
- A reach is refused even if it's cut off from the sea in just one kind of weather, since its
  salinity then has no steady value.
- A mistake in a line stops the reading there, but all unbalanced or cut-off reaches are listed.
- Every command but `reaches` refuses a file that has no beds or no sources. If it has neither, the
  message is about the beds. A source with a load of 0 is still a source.
- Several links between the same two places are separate channels. Their mixing adds up, and flows
  in opposite directions both carry water, and don't cancel.
- A bed's exposure is the worse of its dry and wet concentrations.
- Beds tie if their exposures are within a billionth of each other and are printed the same. They
  keep their order in the file.
- Shares are in hundredths of a percent, and spare hundredths go to those that rounding cost most.
- A source is main in a kind of weather if it then supplies `--share`, 10% by default, at some bed.
  The rounded shares decide, at stations too, since staff can check those in `beds`.
- A bed has main sources however faint its runoff is, since `--detection` keeps visits from traces.
- A bed that no runoff reaches in some weather has no shares in that weather.
- A main source needs cover in each kind of weather in which it's main, by one station or by
  different ones.
- Covering a source in one weather is worth what it brings to all the beds then, as a share of what
  all sources bring there in both. That's taken to 12 decimals of a percent, is never nothing, and
  counts once however many stations cover it.
- The stations chosen are those that are worth most, and then the fewest. Any of several equal
  choices that keep rule 16 may be given, so it needn't be the strongest in total. They're listed by
  how much each adds to those before it.
- "Covered by" has an entry for each weather in which the source is main: the chosen stations that
  cover it then, or why none does. Two that differ are printed as `dry: …; wet: …`, and otherwise
  the entry is printed once.
- If the search for stations runs out of steps, after a few seconds, it gives the best choice that
  it has found and says so. Even then, no chosen station could be dropped without losing cover.
- Both the smallest equal cut and the targeted cuts that remove the least load are given. Dry and
  wet loads count alike, and only controllable sources make either.
- A source that isn't controllable still counts in every level and in "(all the load)". Only
  `reductions` treats it differently, so a measure can still cut it.
- If such sources put a bed exactly on the limit, it can still be met, by stopping the others.
- A level in the refusal of a limit has two decimals from 0.01 up to 1e7, and otherwise three digits
  and an exponent. So exactly 10 is 10.00, 10.001 is 10.01, and 0.001231 is 1.24e-03.
- A cut from `reductions` is the same in both kinds of weather. Any cut reduces a source's load but
  not its water.
- Cuts from `reductions` are in hundredths of a percent, and err on the safe side, so one above
  99.99% is 100%. No targeted cut could be a hundredth smaller on its own.
- Measures on one source compound exactly, and the result is rounded down once, so it's only 100% if
  one of them is.
- A cost or a budget may be written like any other number, as in `2.5e5`, so long as it's whole.
- The search for measures is limited by steps and not by the clock, so a file gets the same answer
  on every machine.
- A bed on the limit meets it, as does one that's over by less than a billionth of it.
- A source on the detection limit is seen, as is one that's short of it by less than a billionth.
