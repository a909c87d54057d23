import random

fn site(take items: List<Size>, strength: F64 = 1.0) -> Site {
  Site { is_accessible: true, items, strength: Amount(strength) }
}

// The widest site is a trap, since the other two cover everything.
fn trap() -> List<Site> { [site([1, 2, 3, 4]), site([0, 1, 2]), site([3, 4, 5])] }

const even: List<Size> = [1, 1, 1, 1, 1, 1]

expect choose(trap(), even, 0) == Choice { sites: [], is_best: true }
expect choose(trap(), even, 1) == Choice { sites: [0], is_best: true }
expect choose(trap(), even, each(2, 3, 99)) == Choice { sites: [1, 2], is_best: true }
expect choose([], even, 3) == Choice { sites: [], is_best: true }

test "with no effort to spend, the choice is the greedy one, and says so" {
  expect choose(trap(), even, 2, effort: 0) == Choice { sites: [0, 1], is_best: false }
}

fn weight_of(chosen: [Size], sites: [Site], weights: [Size]) -> Int {
  var total = 0
  for item, weight in weights {
    if chosen.any(at => sites[at].items.has(item)) { total += weight }
  }

  total
}

type Weight = Int where 0 <= it <= 5

test "no permitted choice covers more, or as much with fewer sites" (
  drawn: [(u8, u8, u8); 8],
  drawn_weights: [Weight; 8],
  allowed: Weight,
) {
  positions = List.filled_by(8, at => Size(at))
  sites = drawn.map(((access, some_bits, other_bits)) => Site {
    is_accessible: access % 5 != 4,
    items: positions.filter(item => ((some_bits & other_bits) >> item) % 2 == 1),
    strength: Amount(F64(access / 5)),
  })

  weights = drawn_weights.map(weight => Size(weight))
  var best = (0, 0)
  for subset in 0..256 {
    chosen = positions.filter(at => (subset >> at) % 2 == 1 and sites[at].is_accessible)
    score = (weight_of(chosen, sites, weights), -chosen.size)
    if chosen.size <= allowed and score > best { best = score }
  }

  choice = choose(sites, weights, allowed)
  expect choice.is_best and (weight_of(choice.sites, sites, weights), -choice.sites.size) == best
}

test "a search that's cut short anywhere does as well as the greedy choice" (
  seed: u32,
  effort: u8,
) {
  var rng = random.new(seed)
  positions = List.filled_by(10, at => Size(at))
  sites = positions.map(_ => site(positions.filter(_ => rng.below(4) == 0), rng.float()))
  weights = positions.map(at => Size(1024 + (1 << at)))  // No two sets of items tie.
  allowed = 1 + rng.below(6)

  chosen = choose(sites, weights, allowed, effort: 2 * Int(effort)).sites
  var greedy = List<Size>()
  for _ in 0..allowed {
    greedy.push(try positions.max_by(at => weight_of(greedy + [at], sites, weights)))
  }

  expect weight_of(chosen, sites, weights) >= weight_of(greedy, sites, weights)
  for at in 0..chosen.size {
    expect weight_of(chosen[..at + 1], sites, weights) > weight_of(chosen[..at], sites, weights)
  }
}

test "a site gives way only to one that's stronger by more than a billionth" {
  (strength, chosen) = each((0.5, 0), (1.0, 0), (1.0000000009, 0), (1.0000000011, 1))
  expect choose([site([0]), site([0], strength)], [1], 2).sites == [Size(chosen)]
}

test "strength earns no visit, and costs no cover" {
  expect choose([site([0], 9.0), site([1], 9.0), site([0, 1])], [1, 1], each(1, 2)).sites == [2]
}

test "a site that a search cut short doesn't need is dropped, and not swapped for a stronger" {
  sites = trap() + [site([0], 9.0), site([6], 0.5)]
  weights: List<Size> = [2, 2, 2, 2, 2, 2, 1]
  expect choose(sites[..4], weights, 3, effort: 0).sites == [1, 2]
  expect choose(sites, weights, 3, effort: 0).sites == [1, 2, 4]
}

test "wherever the search stops, no site could be dropped, or swapped for a stronger one" (
  seed: u32,
  effort: u8?,
) {
  var rng = random.new(seed)
  items = List.filled_by(4 + rng.below(8), at => Size(at))
  weights = items.map(_ => Size(1 + rng.below(3)))
  sites = List.filled_by(14, _ => Site {
    ..site(items.filter(_ => rng.below(3) == 0), F64(rng.below(20))),
    is_accessible: rng.below(6) > 0,
  })

  allowed = 1 + rng.below(5)
  chosen = choose(sites, weights, allowed, effort: Int(effort else 0)).sites
  covered = Set.of(chosen.flat_map(at => sites[at].items))
  for weaker in chosen {
    rest = chosen.filter(kept => kept != weaker).flat_map(kept => sites[kept].items)
    expect not Set.of(rest).has_all(covered)
    for at, other in sites {
      if chosen.has(at) or not other.is_accessible { continue }
      expect other.strength.value <= sites[weaker].strength.value
        or not Set.of(rest + other.items).has_all(covered)
    }
  }
}
