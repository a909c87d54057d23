// Why no choice in a branch can cover more than the bound by which the search drops that branch.
part of cover

spec fn is_among(chosen: [Size], others: [Size]) -> Bool {
  every site in chosen { others.has(site) }
}

spec fn total_weight(items: [Size], weights: [Size]) -> Int {
  claim result >= 0

  items.sum(item => Int(weights.get(item) else 0))
}

spec fn Branch.gain_at(self, site: Size, sites: [Site]) -> Int {
  if site < sites.size { total_weight(sites[site].items, @uncovered) } else { 0 }
}

// The open sites' gains, largest first.
spec fn are_gains(gains: [Int], branch: Branch, sites: [Site]) -> Bool {
  is_permutation(gains, branch.open.map(site => branch.gain_at(site, sites)))
    and (every gain in gains { gain >= 0 })
    and every later in 0..gains.size {
      every earlier in 0..later { gains[earlier] >= gains[later] }
    }
}

// Whether the best choice would stand if the branch gained that much from that many more sites.
spec fn Search.withstands(self, branch: Branch, gained: Int, added: Int) -> Bool {
  not is_better(
    branch.covered_weight + gained,
    branch.chosen.size + added,
    @best_weight,
    @best.size,
  )
}

spec fn is_left_by(left: [Size], chosen: [Size], sites: [Site], weights: [Size]) -> Bool {
  left.size == weights.size and every item, weight in weights {
    left[item] == if is_covered(item, chosen, sites) { 0 } else { weight }
  }
}

proof fn left_and_covered(left: [Size], chosen: [Size], sites: [Site], weights: [Size]) {
  require is_left_by(left, chosen, sites, weights)
  claim left.sum() + weight_covered(chosen, sites, weights) == weights.sum()

  last = weights.size - 1
  if last >= 0 {
    left_and_covered(left[..last], chosen, sites, weights[..last])
  }
}

// Whether `wider` covers all that `chosen` does, apart from items that weigh nothing.
spec fn covers_as_much(wider: [Size], chosen: [Size], sites: [Site], weights: [Size]) -> Bool {
  every item, weight in weights {
    if weight > 0 and is_covered(item, chosen, sites) { is_covered(item, wider, sites) }
  }
}

proof fn wider_weighs_more(wider: [Size], chosen: [Size], sites: [Site], weights: [Size]) {
  require covers_as_much(wider, chosen, sites, weights)
  claim weight_covered(wider, sites, weights) >= weight_covered(chosen, sites, weights)
  claim weight_covered(wider, sites, weights) > weight_covered(chosen, sites, weights)
    or covers_as_much(chosen, wider, sites, weights)

  if weights.size > 0 {
    wider_weighs_more(wider, chosen, sites, weights[..weights.size - 1])
  }
}

proof fn adds_at_most_its_gain(
  site: Size,
  rest: [Size],
  chosen: [Size],
  sites: [Site],
  weights: [Size],
) {
  require every other in chosen { other == site or rest.has(other) }
  claim weight_covered(chosen, sites, weights)
    <= weight_covered(rest, sites, weights)
      + if site < sites.size { total_weight(sites[site].items, weights) } else { 0 }

  if weights.size > 0 {
    adds_at_most_its_gain(site, rest, chosen, sites, weights[..weights.size - 1])
  }
}

spec fn total_above(gains: [Int], level: Int) -> Int { gains.sum(gain => max(gain - level, 0)) }

// Whatever the level, a site adds at most that, and the part of its gain that's above it.
proof fn within_level(extra: [Size], open: [Size], level: Int, branch: Branch, sites: [Site]) {
  require is_among(extra, open), level >= 0
  claim weight_covered(extra, sites, branch.uncovered)
    <= extra.size * level + total_above(open.map(site => branch.gain_at(site, sites)), level)
  decreases open.size

  if open.last() is some(site) {
    rest = extra.filter(other => other != site)
    if extra.has(site) {
      within_level(rest, open[..open.size - 1], level, branch, sites)
      adds_at_most_its_gain(site, rest, extra, sites, branch.uncovered)
    } else {
      within_level(extra, open[..open.size - 1], level, branch, sites)
    }
  }
}

proof fn level_splits(gains: [Int], count: Int, level: Int) {
  require 0 <= count <= gains.size
  require every at, gain in gains {
    if at < count { gain >= level } else { gain <= level }
  }

  claim count * level + total_above(gains, level) == gains[..count].sum()

  last = gains.size - 1
  if last >= 0 { level_splits(gains[..last], min(count, last), level) }
}

// Setting the level at the first gain that's left out gives the sum of the largest gains.
proof fn within_bound(extra: [Size], gains: [Int], branch: Branch, sites: [Site]) {
  require is_among(extra, branch.open), are_gains(gains, branch, sites)
  claim weight_covered(extra, sites, branch.uncovered) <= gains[..min(extra.size, gains.size)].sum()
  claim weight_covered(extra, sites, branch.uncovered)
    <= weight_covered(branch.open, sites, branch.uncovered)

  level = gains.get(extra.size) else 0
  within_level(extra, branch.open, level, branch, sites)
  level_splits(gains, min(extra.size, gains.size), level)
  wider_weighs_more(branch.open, extra, sites, branch.uncovered)
}
