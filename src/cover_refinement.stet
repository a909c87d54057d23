// Refines the choice that the search found, without losing cover. It swaps sites for stronger ones,
// drops those that aren't needed, adds others in the room that's left, and puts them in order.
part of cover

// Each item's weight, or 0 if one of these sites covers it.
fn Problem.left_by(self, chosen: [Size]) -> List<Size> {
  claim is_left_by(result, chosen, @sites, @weights)

  var left = copy @weights
  for site in chosen { _ = mark_covered(edit left, @sites[site]) }
  left
}

// Whether this site is the stronger by more than a billionth, and covers all that's needed.
fn Site.outranks(self, other: Site, needed: [Size]) -> Bool {
  claim result
    == (@strength.value > other.strength.value * 1.000000001 and is_among(needed, @items))

  not amount.is_within(@strength, other.strength) and needed.all(item => @items.has(item))
}

// The choice with a stronger site in place of this one, or with none if the rest cover as much.
fn Problem.replacing(self, site: Size, chosen: [Size], accessible: [Size]) -> List<Size>? {
  proved require @permits(chosen) and chosen.has(site) and @are_accessible(accessible)
  claim if result is none { is_strongest(site, chosen, @sites, @weights) }
  claim if result is some(better) {
    @permits(better)
      and better.size <= chosen.size
      and covers_as_much(better, chosen, @sites, @weights)
      and every other in chosen { other == site or better.has(other) }
  }

  rest = chosen.filter(other => other != site)
  left = @left_by(rest)
  needed = @sites[site].items.filter(item => left[item] > 0)
  if needed.is_empty() { return rest }

  // Another site can take its place just when it covers all that the rest leave to this one.
  prove every other in 0..@sites.size {
    can_replace(other, site, chosen, @sites, @weights)
      == (@sites[other].is_accessible
        and not chosen.has(other)
        and is_among(needed, @sites[other].items))
  }

  stronger = accessible.filter(other => @sites[other].outranks(@sites[site], needed))
  best = try stronger.max_by(other => (@sites[other].gain(left), @sites[other].strength.value))
  prove @sites[best].items.has(needed[0])
  prove not rest.has(best)
  prove rest.size < chosen.size
  rest + [best]
}

// The site that would add most to the choice, if there's room and any would add something.
fn Problem.best_addition(self, chosen: [Size], accessible: [Size]) -> Size? {
  proved require @permits(chosen) and @are_accessible(accessible)
  claim if result is none { @has_no_gap(chosen) }
  claim if result is some(site) {
    @permits(chosen + [site]) and @weight_of(chosen + [site]) > @weight_of(chosen)
  }

  if chosen.size == @allowed { return none }
  left = @left_by(chosen)
  best = try accessible.max_by(site => @sites[site].gain(left))
  if @sites[best].gain(left) > 0 { best } else { none }
}

// Each change covers more, or as much with fewer or stronger sites, so the changes come to an end.
// Only a search that was cut short leaves a site to drop, and so room to add another.
fn Problem.refined(self, start: [Size], accessible: [Size]) -> List<Size> {
  proved require @permits(start) and @are_accessible(accessible)
  claim @permits(result) and @is_as_good(result, start) and @has_no_gap(result)
  claim every site in result { is_strongest(site, result, @sites, @weights) }

  var chosen = copy start
  loop {
    before = copy chosen
    var is_settled = true
    for turn, site in before {
      invariant @permits(chosen) and @is_as_good(chosen, start)
      invariant every later in turn..before.size { chosen.has(before[later]) }
      invariant if is_settled {
        chosen == before
          and every done in 0..turn { is_strongest(before[done], before, @sites, @weights) }
      }

      if @replacing(site, chosen, accessible) is some(better) {
        proof wider_weighs_more(better, chosen, @sites, @weights)
        chosen = better
        is_settled = false
      }
    }

    if @best_addition(chosen, accessible) is some(site) {
      chosen.push(site)
    } else if is_settled {
      return chosen
    }
  }
}

// Lists the sites by how much each adds to those before it, and ties as they come in `sites`.
fn Problem.in_order(self, chosen: [Size]) -> List<Size> {
  proved require @permits(chosen)
  claim @permits(result) and result.size == chosen.size
  claim is_among(result, chosen) and is_among(chosen, result)

  var listed = List<Size>(), rest = chosen.sorted(), left = copy @weights
  while rest.find_max_by(site => @sites[site].gain(left)) is some(at) {
    invariant is_permutation(listed + rest, chosen)

    site = rest.remove(at)
    _ = mark_covered(edit left, @sites[site])
    listed.push(site)
  }

  listed
}
