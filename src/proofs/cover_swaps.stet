// What the swaps have to keep true of the choice that the search found.
part of cover

spec fn Problem.permits(self, chosen: [Size]) -> Bool { is_permitted(chosen, @sites, @allowed) }

spec fn Problem.is_as_good(self, chosen: [Size], other: [Size]) -> Bool {
  not is_better(@weight_of(other), other.size, @weight_of(chosen), chosen.size)
}

spec fn Problem.has_no_gap(self, chosen: [Size]) -> Bool {
  chosen.size >= @allowed or every at, site in @sites {
    if site.is_accessible { adds_nothing(at, chosen, @sites, @weights) }
  }
}

spec fn Problem.are_accessible(self, listed: [Size]) -> Bool {
  (every site in listed { site < @sites.size and @sites[site].is_accessible })
    and every at, site in @sites {
      if site.is_accessible { listed.has(at) }
    }
}
