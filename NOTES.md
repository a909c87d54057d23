# Notes

## Open questions about the spec
None.

## Rules that must always hold
1. A concentration is never negative, infinite or NaN.
2. A reach whose water flows don't balance, or that has no way to the sea, is refused by name.
3. Nothing appears or vanishes: all the runoff that enters either decays or goes out to sea.
4. A name with `#` in its middle or at its end is never read as a shorter name.
5. The sources' shares at an affected bed total exactly one hundred percent, and are in proportion
   to what they contribute.
6. No bed is ranked below one that's less exposed, unless they tie, and none is left out.
7. Chosen stations are distinct, accessible and never more numerous than the lab allows. None could
   be swapped for a stronger one without losing cover, even if the search was cut short.
8. While there's a visit to spare, no main source goes unwatched in any weather in which an
   accessible station covers it. One that's unwatched in a weather in which it's main is never shown
   as simply covered.
9. The reductions, as printed, bring every bed within the limit in both dry and wet weather, and ask
   nothing of a source that isn't controllable.
10. The highest level in a refusal, given as the limit, is never refused.
11. The chosen measures are distinct, and never cost more than the budget.
12. A bed is shown as within the limit just when the measures' cuts, as printed, keep it within in
    both kinds of weather. It reads "even with every measure" only if all the measures, unrounded,
    would leave it above.
13. Unless the report says that the search was cut short, no affordable choice of measures has more
    beds within the limit, or as many for less money. Even if it was, no chosen measure could be
    dropped without losing a bed, and no bed "needs more budget" if all the measures together are
    affordable.

## Other rules that a user would notice
- A line, and any comment on it, ends at LF, CR LF, CR or any other of Unicode's line endings.
- Names are case-sensitive, and are unique within their kind. No reach can be named `sea`.
- A flow or mixing rate has at most nine decimals and is at most 9e9, so that it's exact. Other
  numbers in the file are at most 1e50, so that nothing overflows.
- A cost or a budget may be written like any other number, as in `2.5e5`, so long as it's whole.
- Flows in opposite directions between the same two places both carry water, and don't cancel.
- A mistake in a line stops the reading there, so only one is reported.
- Every command but `reaches` refuses a file that has no beds or no sources. If it has neither, the
  message is about the beds. A source with a load of 0 is still a source.
- Beds tie if their exposures are within a billionth of each other and are printed the same. They
  keep their order in the file.
- Shares are in hundredths of a percent, and spare hundredths go to those that rounding cost most. A
  bed has no shares in weather in which no runoff reaches it.
- A bed has main sources however faint its runoff is, since `--detection` keeps visits from traces.
- A source on the detection limit is seen, as is one that's short of it by less than a billionth.
- The worth of cover is a share of what all the sources bring to all the beds in both kinds of
  weather, taken to 12 decimals of a percent.
- Any of several equal choices of stations that keep rule 7 may be given, so it needn't be the
  strongest in total. The stations are listed by how much each adds to those before it.
- A cut from `reductions` is the same in both kinds of weather, and reduces a source's load but not
  its water. Dry and wet loads count alike in the load that's removed.
- Those cuts are in hundredths of a percent, and err on the safe side, so one above 99.99% is 100%.
- A level in the refusal of a limit has two decimals from 0.01 up to 1e7, and otherwise three digits
  and an exponent. So exactly 10 is 10.00, 10.001 is 10.01, and 0.001231 is 1.24e-03.
- The searches for stations and measures are limited by steps and not by the clock, so a file gets
  the same answer on every machine.
