# Notes

## Open questions about the spec
- **What is a bed's exposure?** It's taken to be the higher of its dry and wet concentrations. An
  average over the year would hide a bed that's only dirty after rain.
- **What is a main source, and when does a station cover it?** A main source supplies at least a
  tenth of the runoff at some bed, and a station covers it if it supplies a tenth of the runoff
  there too. The lab can change the fraction.
- **Which reductions are "needed"?** Many sets of cuts meet a limit, so two are given: the smallest
  equal cut at every source, and the cuts that remove the least load. Neither knows what a cut costs.

## Rules that must always hold
1. A concentration is never negative.
2. A reach whose water flows don't balance is refused by name.
3. Nothing appears or vanishes: all the runoff that enters either decays or goes out to sea.
4. The sources' shares at an affected bed total exactly one hundred percent.
5. No bed is ranked below one that's less exposed, and none is left out.
6. Chosen stations are distinct, accessible and never more numerous than the lab allows.
7. The reductions, as printed, bring every bed within the limit in both dry and wet weather.
