# Notes

## Open questions about the spec
- **What is a bed's exposure?** It's taken to be the higher of its dry and wet concentrations. An
  average over the year would hide a bed that's only dirty after rain.
- **What is a main source, and when does a station cover it?** A main source supplies at least a
  tenth of the runoff at some bed, and a station covers it if it supplies a tenth of the runoff
  there too. The lab can change the fraction.
- **Is a source covered if it's only seen in one kind of weather?** It's taken to be, and the report
  marks it "(dry only)" or "(wet only)". So the example with `--max 6` uses two visits, and neither
  sees Septic tanks in wet weather, when they bring 69% of Mill Bank's runoff. Mill Ford would.
  Covering each kind of weather separately would take more visits.
- **Should a bed that's all but clean have main sources?** It does, however faint its runoff, so a
  spare visit may go to one. A least level for beds would stop that. It would also hide shares below
  about 1e-320 per 100 mL, which are wrong, since a float has no digits left there.
- **Should `#` begin a comment in the middle of a word?** It does, so without quotes `reach=Creek#2`
  means the reach Creek, with no warning if there is one. It could need a space before it.
- **Which reductions are "needed"?** Many sets of cuts meet a limit, so two are given: the smallest
  equal cut at every source, and the cuts that remove the least load. Neither knows what a cut costs.

## Rules that must always hold
1. A concentration is never negative, infinite or NaN.
2. A reach whose water flows don't balance, or that has no way to the sea, is refused by name.
3. Nothing appears or vanishes: all the runoff that enters either decays or goes out to sea.
4. The sources' shares at an affected bed total exactly one hundred percent, and are in proportion
   to what they contribute.
5. No bed is ranked below one that's less exposed, unless they tie, and none is left out.
6. Chosen stations are distinct, accessible and never more numerous than the lab allows. While
   there's a visit to spare, no main source that an accessible station covers is left out.
7. The reductions, as printed, bring every bed within the limit in both dry and wet weather.

## Other rules that a user would notice
- A line, and any comment on it, ends at LF, CR LF, CR or any other of Unicode's line endings.
- Names are case-sensitive, and are unique within their kind. No reach can be named `sea`.
- A flow or mixing rate has at most nine decimals and is at most 9e9, so that it's exact. Other
  numbers in the file are at most 1e50, so that nothing overflows.
- A reach is refused even if it's cut off from the sea in just one kind of weather, since its
  salinity then has no steady value.
- A mistake in a line stops the reading there, but all unbalanced or cut-off reaches are listed.
- Every command but `reaches` refuses a file that has no beds.
- Several links between the same two places are separate channels. Their mixing adds up, and flows
  in opposite directions both carry water, and don't cancel.
- Beds tie if their exposures are within a billionth of each other and are printed the same. They
  keep their order in the file.
- Shares are in hundredths of a percent, and spare hundredths go to those that rounding cost most.
  `--share` is compared with these rounded shares.
- A bed that no runoff reaches in some weather has no shares in that weather.
- Dry and wet weather count alike when sources are weighed for stations and loads for cuts.
- If the search for stations runs out of steps, after a few seconds, it gives the best choice that
  it has found and says so.
- A cut is the same in both kinds of weather, and reduces a source's load but not its water.
- Cuts are in hundredths of a percent, and err on the safe side, so one above 99.99% is 100%. No
  targeted cut could be a hundredth smaller on its own.
- A bed on the limit meets it, as does one that's over by less than a billionth of it.
- A source on the detection limit is seen, as is one that's short of it by less than a billionth.
