import random

fn site(take items: List<Size>) -> Site { Site { is_accessible: true, items } }

// The widest site is a trap, since the other two cover everything.
fn trap() -> List<Site> { [site([1, 2, 3, 4]), site([0, 1, 2]), site([3, 4, 5])] }

const even: List<Size> = [1, 1, 1, 1, 1, 1]

expect choose(trap(), even, 0) == Choice { sites: [], is_best: true }
expect choose(trap(), even, 1) == Choice { sites: [0], is_best: true }
expect choose(trap(), even, each(2, 3, 99)) == Choice { sites: [1, 2], is_best: true }
expect choose([], even, 3) == Choice { sites: [], is_best: true }

test "with no effort to spend, the choice is the greedy one, and says so" {
  expect choose(trap(), even, 2, effort: 0) == Choice { sites: [0, 1], is_best: false }
}

fn weight_of(chosen: [Size], sites: [Site], weights: [Size]) -> Int {
  var total = 0
  for item, weight in weights {
    if chosen.any(at => sites[at].items.has(item)) { total += weight }
  }

  total
}

type Weight = Int where 0 <= it <= 5

test "no permitted choice covers more, or as much with fewer sites" (
  drawn: [(u8, u8, u8); 8],
  drawn_weights: [Weight; 8],
  allowed: Weight,
) {
  positions = List.filled_by(8, at => Size(at))
  sites = drawn.map(((access, some_bits, other_bits)) => Site {
    is_accessible: access % 5 != 4,
    items: positions.filter(item => ((some_bits & other_bits) >> item) % 2 == 1),
  })

  weights = drawn_weights.map(weight => Size(weight))
  var best = (0, 0)
  for subset in 0..256 {
    chosen = positions.filter(at => (subset >> at) % 2 == 1 and sites[at].is_accessible)
    score = (weight_of(chosen, sites, weights), -chosen.size)
    if chosen.size <= allowed and score > best { best = score }
  }

  choice = choose(sites, weights, allowed)
  expect choice.is_best and (weight_of(choice.sites, sites, weights), -choice.sites.size) == best
}

test "a search that's cut short anywhere does as well as the greedy choice" (
  seed: u32,
  effort: u8,
) {
  var rng = random.new(seed)
  positions = List.filled_by(10, at => Size(at))
  sites = positions.map(_ => site(positions.filter(_ => rng.below(4) == 0)))
  weights = positions.map(at => Size(1024 + (1 << at)))  // No two sets of items tie.
  allowed = 1 + rng.below(6)

  chosen = choose(sites, weights, allowed, effort: 2 * Int(effort)).sites
  var greedy = List<Size>()
  for _ in 0..allowed {
    greedy.push(try positions.max_by(at => weight_of(greedy + [at], sites, weights)))
  }

  expect weight_of(chosen, sites, weights) >= weight_of(greedy, sites, weights)
  for at in 0..chosen.size {
    expect weight_of(chosen[..at + 1], sites, weights) > weight_of(chosen[..at], sites, weights)
  }
}
