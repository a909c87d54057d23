// What has to stay true of the search's choice while it's refined.
part of cover

spec fn Problem.permits(self, chosen: [Size]) -> Bool { is_permitted(chosen, @sites, @allowed) }

spec fn Problem.is_as_good(self, chosen: [Size], other: [Size]) -> Bool {
  not is_better(@weight_of(other), other.size, @weight_of(chosen), chosen.size)
}

spec fn Problem.has_no_gap(self, chosen: [Size]) -> Bool {
  chosen.size >= @allowed or every at, site in @sites {
    if site.is_accessible { adds_nothing(at, chosen, @sites, @weights) }
  }
}
