// Chooses the few sites that together cover the greatest weight of items, by branch and bound.
part cover_refinement, proofs/cover_bound, proofs/cover_refinement, proofs/cover_search

import ./amount { Amount }

// `items` are positions in the list of weights, without repeats. `strength` only decides between
// sites that would serve as well as each other.
pub data Site { is_accessible: Bool, items: List<Size>, strength: Amount }

// `is_best` is false if the search ran out of effort before it had ruled out every other choice.
pub data Choice { sites: List<Size>, is_best: Bool }

pub spec fn is_permitted(chosen: [Size], sites: [Site], allowed: Int) -> Bool {
  chosen.size <= allowed
    and (every site in chosen { site < sites.size and sites[site].is_accessible })
    and every later in 0..chosen.size {
      every earlier in 0..later { chosen[earlier] != chosen[later] }
    }
}

spec fn covers(sites: [Site], site: Size, item: Int) -> Bool {
  site < sites.size and any covered in sites[site].items { covered == item }
}

pub spec fn is_covered(item: Int, chosen: [Size], sites: [Site]) -> Bool {
  any site in chosen { covers(sites, site, item) }
}

// An item counts once, however many of the chosen sites cover it.
pub spec fn weight_covered(chosen: [Size], sites: [Site], weights: [Size]) -> Int {
  claim result >= 0

  last = weights.last() else return 0
  item = weights.size - 1
  weight_covered(chosen, sites, weights[..item])
    + if is_covered(item, chosen, sites) { last } else { 0 }
}

// More weight is better, and then fewer sites.
spec fn is_better(weight: Int, site_count: Int, other_weight: Int, other_count: Int) -> Bool {
  weight > other_weight or (weight == other_weight and site_count < other_count)
}

pub spec fn is_unbeaten(chosen: [Size], sites: [Site], weights: [Size], allowed: Int) -> Bool {
  weight = weight_covered(chosen, sites, weights)
  every rival: List<Size> {
    if is_permitted(rival, sites, allowed) {
      not is_better(weight_covered(rival, sites, weights), rival.size, weight, chosen.size)
    }
  }
}

pub spec fn adds_nothing(site: Size, chosen: [Size], sites: [Site], weights: [Size]) -> Bool {
  every item, weight in weights {
    if weight > 0 and covers(sites, site, item) { is_covered(item, chosen, sites) }
  }
}

// Whether `other` could take the place of the chosen site `site`, with no cover lost.
pub spec fn can_replace(
  other: Size,
  site: Size,
  chosen: [Size],
  sites: [Site],
  weights: [Size],
) -> Bool {
  other < sites.size
    and sites[other].is_accessible
    and not chosen.has(other)
    and every item, weight in weights {
      if weight > 0 and covers(sites, site, item) {
        covers(sites, other, item)
          or any kept in chosen { kept != site and covers(sites, kept, item) }
      }
    }
}

// Whether no site that could take its place is stronger by more than a billionth.
pub spec fn is_strongest(site: Size, chosen: [Size], sites: [Site], weights: [Size]) -> Bool {
  site < sites.size and every other in 0..sites.size {
    if can_replace(other, site, chosen, sites, weights) {
      sites[other].strength.value <= sites[site].strength.value * 1.000000001
    }
  }
}

data Problem { sites: [Site], weights: [Size], allowed: Size }

spec fn Problem.are_accessible(self, listed: [Size]) -> Bool {
  (every site in listed { site < @sites.size and @sites[site].is_accessible })
    and every at, site in @sites {
      if site.is_accessible { listed.has(at) }
    }
}

fn Problem.accessible(self) -> List<Size> {
  claim @are_accessible(result)

  List.filled_by(@sites.size, at => Size(at)).filter(at => @sites[at].is_accessible)
}

// Some sites that have been chosen, and the rest that may still join them.
data Branch {
  chosen: List<Size>,
  open: List<Size>,
  covered_weight: Int,
  uncovered: List<Size>,  // Each item's weight, or 0 once it's covered.
}

spec fn Branch.is_valid(self, problem: Problem) -> Bool {
  sites = problem.sites
  is_permitted(@chosen, sites, problem.allowed)
    and @covered_weight == weight_covered(@chosen, sites, problem.weights)
    and is_left_by(@uncovered, @chosen, sites, problem.weights)
    and every site in @open {
      site < sites.size and sites[site].is_accessible and not @chosen.has(site)
    }
}

fn Site.gain(self, uncovered: [Size]) -> Int {
  claim result == total_weight(@items, uncovered)

  @items.sum(item => Int(uncovered[item]))
}

// Marks a site's items as covered, and returns the weight of those that weren't already.
fn mark_covered(edit uncovered: List<Size>, site: Site) -> Int {
  claim uncovered.size == (old uncovered).size
  claim every item, weight in uncovered {
    weight == if site.items.has(item) { 0 } else { (old uncovered)[item] }
  }

  claim result == (old uncovered).sum() - uncovered.sum()

  var weight = 0
  for item in site.items { weight += replace(edit uncovered[item], 0) }
  weight
}

// Returns the weight of the items that any open site could still cover.
fn Branch.weight_in_reach(self, sites: [Site]) -> Int {
  claim result == weight_covered(@open, sites, @uncovered)

  var left = copy @uncovered, weight = 0
  for site in @open {
    invariant weight == @uncovered.sum() - left.sum()

    weight += mark_covered(edit left, sites[site])
  }

  proof left_and_covered(left, @open, sites, @uncovered)
  weight
}

// Closes `site`, and returns the branch in which it's chosen.
fn Branch.split(edit self, site: Size, problem: Problem) -> Branch {
  proved require @is_valid(problem) and @open.has(site) and @chosen.size < problem.allowed
  claim @is_valid(problem) and result.is_valid(problem)
  claim is_split(old self, site, self, result, problem)

  sites = problem.sites
  var uncovered = copy @uncovered
  covered_weight = @covered_weight + mark_covered(edit uncovered, sites[site])
  proof left_and_covered(uncovered, @chosen + [site], sites, problem.weights)

  // A site that adds nothing to this one is useless beside it, and no better in its place.
  @open.retain(other => other != site and sites[other].items.any(item => uncovered[item] > 0))
  Branch { chosen: @chosen + [site], open: @open, covered_weight, uncovered }
}

type Search {
  best: List<Size> = [],
  best_weight: Int = 0,
  effort_left: Int,
  is_complete: Bool = true,
}

spec fn Search.is_valid(self, problem: Problem) -> Bool {
  is_permitted(@best, problem.sites, problem.allowed)
    and @best_weight == weight_covered(@best, problem.sites, problem.weights)
    and (@is_complete or @effort_left <= 0)
}

fn Search.is_beaten_by(self, weight: Int, site_count: Int) -> Bool {
  weight > @best_weight or (weight == @best_weight and site_count < @best.size)
}

// Supposes that the open sites with the largest gains don't overlap at all.
fn Search.may_be_beaten(self, branch: Branch, sites: [Site], room: Size) -> Bool {
  spec is_settled = @withstands(branch, 0, 0)
  claim if is_settled and result {
    any site in branch.open { branch.gain_at(site, sites) > 0 }
  }

  claim if is_settled and not result {
    every extra: List<Size> {
      if extra.size <= room and is_among(extra, branch.open) {
        @withstands(branch, weight_covered(extra, sites, branch.uncovered), extra.size)
      }
    }
  }

  gains = branch.open.map(site => sites[site].gain(branch.uncovered)).sorted_by(gain => -gain)
  prove are_gains(gains, branch, sites)
  in_reach = branch.weight_in_reach(sites)
  var gained = 0
  for at, gain in gains.first_items(room) {
    invariant gained == min(gains[..at].sum(), in_reach)
    invariant every count in 1..=at {
      @withstands(branch, min(gains[..count].sum(), in_reach), count)
    }

    gained = min(gained + gain, in_reach)
    if @is_beaten_by(branch.covered_weight + gained, branch.chosen.size + at + 1) { return true }
  }

  prove every extra: List<Size> {
    if is_among(extra, branch.open) {
      weight_covered(extra, sites, branch.uncovered)
        <= min(gains[..min(extra.size, gains.size)].sum(), in_reach)
    }
  } by {
    within_bound(extra, gains, branch, sites)
  }

  false
}

// The site with the largest gain is tried first, so the first choice found is the greedy one.
fn Search.explore(edit self, take branch: Branch, problem: Problem) {
  proved require branch.is_valid(problem) and @is_valid(problem)
  claim @is_valid(problem) and @follows(old self) and @withstands(old branch, 0, 0)
  claim if @is_complete { @rules_out(old branch, problem) }
  claim if @best != old @best or @best == (old branch).chosen {
    (old branch).leads_to(@best) and @leaves_no_gap(old branch, problem)
  }

  if @is_beaten_by(branch.covered_weight, branch.chosen.size) {
    @best = branch.chosen
    @best_weight = branch.covered_weight
  }

  if branch.chosen.size == problem.allowed {
    proof full_branch_is_ruled_out(self, branch, problem)
    return
  }

  sites = problem.sites
  spec start = branch
  spec settled = self
  var is_first = true

  // Each pass closes some sites, and the best choice can only get better.
  while @may_be_beaten(branch, sites, problem.allowed - branch.chosen.size) {
    invariant if @is_complete { @rules_out_closed(start, branch, problem) }
    invariant if is_first {
      branch.open == start.open and self == settled
    } else {
      @best_weight > start.covered_weight
    }

    invariant if @best != settled.best { start.leads_to(@best) and @leaves_no_gap(start, problem) }

    if @effort_left <= 0 and not is_first {
      @is_complete = false
      return
    }

    is_first = false
    @effort_left -= branch.uncovered.size + branch.open.sum(site => 1 + sites[site].items.size)
    site = branch.open.max_by(site => sites[site].gain(branch.uncovered))
      else panic("a branch that may do better has an open site")
    spec whole = branch
    spec before = self
    with_site = branch.split(site, problem)
    proof gain_adds_weight(whole, site, with_site, problem)
    spec explored = with_site
    @explore(with_site, problem)
    prove if @is_complete { @rules_out_closed(start, branch, problem) } by {
      closed_sites_are_ruled_out(self, whole, site, branch, explored, problem)
    }

    prove if @best != before.best { start.leads_to(@best) and @leaves_no_gap(start, problem) } by {
      new_best_leaves_no_gap(before, self, start, whole, site, branch, explored, problem)
    }
  }

  proof dropped_branch_is_ruled_out(self, branch, problem)
}

// A few seconds' work, counted in steps so that the answer is the same on every machine.
const usual_effort = 200_000_000

// The sites come in order of how much each adds to those before it.
pub fn choose(sites: [Site], weights: [Size], allowed: Size, effort: Int = usual_effort) -> Choice {
  claim is_permitted(result.sites, sites, allowed)
  claim if result.is_best { is_unbeaten(result.sites, sites, weights, allowed) }

  // Even a search that's cut short never leaves room for a site that would cover more.
  claim if result.sites.size < allowed {
    every at, site in sites {
      if site.is_accessible { adds_nothing(at, result.sites, sites, weights) }
    }
  }

  // Nor does it keep a site that a stronger one could replace.
  claim every site in result.sites { is_strongest(site, result.sites, sites, weights) }

  problem = Problem { sites, weights, allowed }
  accessible = problem.accessible()
  var search = Search { effort_left: effort }
  root = Branch { chosen: [], open: accessible, covered_weight: 0, uncovered: weights }
  search.explore(root, problem)
  refined = problem.refined(search.best, accessible)
  listed = problem.in_order(refined)
  proof wider_weighs_more(listed, refined, sites, weights)
  Choice { sites: listed, is_best: search.is_complete }
}
