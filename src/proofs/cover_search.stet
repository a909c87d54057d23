// Why the search finds the best choice, and why even one that's cut short leaves no needless gap.
part of cover

spec fn Problem.weight_of(self, chosen: [Size]) -> Int { weight_covered(chosen, @sites, @weights) }

// Whether a choice is the branch's own sites, followed by some of its open ones.
spec fn Branch.leads_to(self, choice: [Size]) -> Bool {
  choice.size >= @chosen.size and every at, site in choice {
    if at < @chosen.size { site == @chosen[at] } else { @open.has(site) }
  }
}

spec fn Branch.narrows(self, wider: Branch) -> Bool {
  @chosen == wider.chosen
    and @covered_weight == wider.covered_weight
    and is_among(@open, wider.open)
}

spec fn is_split(
  whole: Branch,
  site: Size,
  rest: Branch,
  with_site: Branch,
  problem: Problem,
) -> Bool {
  whole.open.has(site)
    and rest.narrows(whole)
    and with_site.chosen == whole.chosen + [site]
    and with_site.open == rest.open
    and every other in whole.open {
      rest.open.has(other) or adds_nothing(other, with_site.chosen, problem.sites, problem.weights)
    }
}

spec fn Search.follows(self, earlier: Search) -> Bool {
  (earlier.is_complete or not @is_complete)
    and ((@best == earlier.best and @best_weight == earlier.best_weight)
      or is_better(@best_weight, @best.size, earlier.best_weight, earlier.best.size))
}

spec fn Search.outdoes(self, rival: [Size], problem: Problem) -> Bool {
  rival.size > problem.allowed
    or not is_better(problem.weight_of(rival), rival.size, @best_weight, @best.size)
}

spec fn Search.rules_out(self, branch: Branch, problem: Problem) -> Bool {
  every rival: List<Size> {
    if branch.leads_to(rival) { @outdoes(rival, problem) }
  }
}

// Rules out the choices that were lost by narrowing `start` to `rest`.
spec fn Search.rules_out_closed(self, start: Branch, rest: Branch, problem: Problem) -> Bool {
  every rival: List<Size> {
    if start.leads_to(rival) and not rest.leads_to(rival) { @outdoes(rival, problem) }
  }
}

spec fn Search.leaves_no_gap(self, branch: Branch, problem: Problem) -> Bool {
  @best.size >= problem.allowed
    or every site in branch.open { adds_nothing(site, @best, problem.sites, problem.weights) }
}

proof fn full_branch_is_ruled_out(search: Search, branch: Branch, problem: Problem) {
  require branch.is_valid(problem), search.withstands(branch, 0, 0)
  require branch.chosen.size == problem.allowed
  claim search.rules_out(branch, problem)
}

proof fn weights_add_up(
  left: [Size],
  chosen: [Size],
  extra: [Size],
  sites: [Site],
  weights: [Size],
) {
  require is_left_by(left, chosen, sites, weights)
  claim weight_covered(chosen + extra, sites, weights)
    == weight_covered(chosen, sites, weights) + weight_covered(extra, sites, left)

  last = weights.size - 1
  if last >= 0 {
    weights_add_up(left[..last], chosen, extra, sites, weights[..last])
  }
}

proof fn no_gain_adds_nothing(site: Size, chosen: [Size], problem: Problem) {
  claim problem.weight_of(chosen + [site]) > problem.weight_of(chosen)
    or adds_nothing(site, chosen, problem.sites, problem.weights)
}

proof fn gain_adds_weight(whole: Branch, site: Size, with_site: Branch, problem: Problem) {
  require whole.is_valid(problem), with_site.is_valid(problem)
  require with_site.chosen == whole.chosen + [site], whole.gain_at(site, problem.sites) > 0
  claim with_site.covered_weight > whole.covered_weight

  no_gain_adds_nothing(site, whole.chosen, problem)
}

proof fn dropped_branch_is_ruled_out(search: Search, branch: Branch, problem: Problem) {
  require branch.is_valid(problem), search.is_valid(problem)
  require every extra: List<Size> {
    if extra.size <= problem.allowed - branch.chosen.size and is_among(extra, branch.open) {
      search.withstands(branch, weight_covered(extra, problem.sites, branch.uncovered), extra.size)
    }
  }

  claim search.rules_out(branch, problem)
  claim if search.best == branch.chosen { search.leaves_no_gap(branch, problem) }

  prove every rival: List<Size> {
    if branch.leads_to(rival) { search.outdoes(rival, problem) }
  } by {
    extra = rival[branch.chosen.size..]
    weights_add_up(branch.uncovered, branch.chosen, extra, problem.sites, problem.weights)
  }

  if search.best == branch.chosen and search.best.size < problem.allowed {
    prove every site in branch.open {
      adds_nothing(site, branch.chosen, problem.sites, problem.weights)
    } by {
      prove is_among([site], branch.open)
    }
  }
}

// A rival that has any of the sites that a split closes does as well with `site` in their place.
// That choice covers as much with no more sites, and the search has already been through it.
proof fn closed_sites_are_ruled_out(
  search: Search,
  whole: Branch,
  site: Size,
  rest: Branch,
  with_site: Branch,
  problem: Problem,
) {
  require is_split(whole, site, rest, with_site, problem), search.rules_out(with_site, problem)
  claim search.rules_out_closed(whole, rest, problem)

  prove every rival: List<Size> {
    if whole.leads_to(rival) and not rest.leads_to(rival) { search.outdoes(rival, problem) }
  } by {
    extra = rival[whole.chosen.size..]
    kept = extra.filter(other => rest.open.has(other))
    swapped = with_site.chosen + kept
    prove every other in rival { adds_nothing(other, swapped, problem.sites, problem.weights) }
  }
}

// If a site that was closed earlier added to the new best, the two would have been found then.
proof fn new_best_leaves_no_gap(
  before: Search,
  after: Search,
  start: Branch,
  whole: Branch,
  site: Size,
  rest: Branch,
  with_site: Branch,
  problem: Problem,
) {
  require whole.narrows(start), is_split(whole, site, rest, with_site, problem)
  require before.rules_out_closed(start, whole, problem),
    after.follows(before),
    after.is_valid(problem)
  require with_site.leads_to(after.best), after.leaves_no_gap(with_site, problem)
  require start.is_valid(problem)
  claim start.leads_to(after.best) and after.leaves_no_gap(start, problem)

  prove start.leads_to(after.best)

  if after.best.size < problem.allowed {
    prove every closed in start.open {
      if not whole.open.has(closed) and not after.best.has(closed) {
        adds_nothing(closed, after.best, problem.sites, problem.weights)
      }
    } by {
      rival = after.best + [closed]

      // The rival is short enough to be a List, since its sites are distinct.
      pigeonhole_in_range(rival, other => other, 0, problem.sites.size)
      no_gain_adds_nothing(closed, after.best, problem)
    }
  }
}
