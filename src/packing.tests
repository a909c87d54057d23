import random
import ./helpers { is_close }

test "two limits meet at the best corner" {
  packing = solve([[8.0, 4.0], [4.0, 8.0]], 6.0, [1.0, 1.0])
  expect packing.is_best and packing.fractions.all(fraction => is_close(fraction, 0.5))
}

expect solve([], 1.0, []) == Packing { fractions: [], is_best: true }
expect solve([[0.0, 2.0]], 0.0, [1.0, 1.0]) == Packing { fractions: [1.0, 0.0], is_best: true }

test "the bound doesn't vouch for a packing that could be better" {
  rows: List<List<F64>> = [[1.0, 0.5], [0.5, 1.0]]
  var tableau = Tableau(rows, [1.0, 1.0])
  expect tableau.improve()
  expect tableau.upper_bound(rows, [1.0, 1.0]) > 1.33 > tableau.fractions().sum()
}

type Small = Int where 0 <= it <= 6

test "no point on a grid does better" (sizes: List<[Small; 3]>, limit: Small, worths: [Small; 3]) {
  rows = sizes.first_items(6).map(row => row.map(size => F64(size)))
  values = worths.map(worth => F64(worth))
  packing = solve(rows, F64(limit), values)
  expect packing.is_best
  expect rows.all(row => dot(row, packing.fractions) <= F64(limit) + 1e-9)
  for index in 0..13 * 13 * 13 {
    point = [index % 13, index / 13 % 13, index / 169].map(step => F64(step) / 12.0)
    if rows.all(row => dot(row, point) <= F64(limit)) {
      expect dot(values, point) <= dot(values, packing.fractions) + 1e-9
    }
  }
}

test "the best is found when sizes differ by twelve powers of ten" (seed: u32) {
  var rng = random.new(seed)
  item_count = 1 + rng.below(30)
  rows = List.filled_by(rng.below(30), _ => {
    List.filled_by(item_count, _ => F64(10).pow(12.0 * rng.float() - 9.0))
  })

  values = List.filled_by(item_count, _ => F64(10).pow(12.0 * rng.float()))
  expect solve(rows + rows, 1.0, values).is_best
}
