// The proofs stop before the text, so tests read it. These span several reports, or need this
// module's private functions. Each report's own tests are in reports/.
import random
import ./helpers { Level, level_file, random_file, with_wildlife }
import ./layout { Flow, Link, Place }
import ./obstacles { Unattainable }
import ./reader
import ./refusals
import ./samples { heron }
import ./station_model { drawn_policy }

fn extreme(edit rng: random.Rng) -> Amount {
  Amount([0.0, 5e-324, 1e-310, 1.0, 1e50][rng.below(5)])
}

test "a level that's exactly on a limit is detected and needs no cut, unlike one just past it" (
  seed: u32,
  level: Level,
) {
  drawn = refusals.read_estuary(level_file(seed, level))
  policy = Policy { main_share: 10, detection_limit: Amount(F64(level)) }
  expect Survey(drawn, policy).sites.all(site => site.items == [0, 1])
  expect reductions(drawn, Amount(F64(level))).contains("No reductions")

  stricter = Policy { ..policy, detection_limit: Amount(F64(level) * 1.000000002) }
  expect Survey(drawn, stricter).sites.all(site => site.items.is_empty())
  expect not reductions(drawn, Amount(F64(level) / 1.000000002)).contains("No reductions")
}

test "no other report depends on which sources are controllable" (
  seed: u32,
  is_wild: [Bool; 6],
  limit: u8,
) {
  (plain, marked) = (refusals.read_estuary(random_file(seed)), with_wildlife(seed, is_wild))
  expect reaches(marked) == reaches(plain) and beds(marked) == beds(plain)
  expect stations(marked, drawn_policy(seed), 2) == stations(plain, drawn_policy(seed), 2)
  expect measures(marked, Amount(F64(limit)), 50) == measures(plain, Amount(F64(limit)), 50)
}

test "no report overflows on the most extreme numbers that a file can hold" (seed: u32) {
  var rng = random.new(~seed)
  var layout = reader.read_layout(random_file(seed, may_be_cut_off: true))
  layout.sea_salinity = extreme(edit rng)
  for edit source in layout.sources { source.load = by_weather(_ => extreme(edit rng)) }
  for at, edit reach in layout.reaches {
    reach.volume = extreme(edit rng)
    reach.decay = by_weather(_ => extreme(edit rng))
    trickle = by_weather(_ => Flow.units(1))
    to = if at == 0 { Place.sea } else { Place.reach(at - 1) }
    layout.links.push(Link {
      from: :reach(at),
      to,
      flow: by_weather(_ => Flow(0)),
      mixing: trickle,
    })
  }

  drawn = Estuary(layout)
  for edit source in layout.sources { source.is_controllable = rng.below(3) > 0 }
  with_wild = reductions(Estuary(layout), extreme(edit rng)) catch Unattainable(unmet) {
    refusals.refuse_limit(unmet).messages.join("\n")
  }

  text = reaches(drawn)
    + beds(drawn)
    + stations(drawn, drawn_policy(seed), 2)
    + reductions(drawn, extreme(edit rng))
    + with_wild
    + measures(drawn, extreme(edit rng), none)
  expect not text.lower_ascii().contains("nan") and not text.lower_ascii().contains("inf")
  expect text.words().all(word => word == "-" or not word.starts_with("-"))
}

test "a search for stations that was cut short says so" {
  sound = refusals.read_estuary(heron.utf8_lossy())
  surveyed = Survey(sound, Policy { main_share: 10, detection_limit: Amount(0.0) })
  choice = Choice { sites: [0], is_best: each(true, false) }
  expect choice_text(choice, surveyed, sound.layout, 1).contains("cut short") == not choice.is_best
}

test "a search for measures that was cut short says so on the third line" {
  sound = refusals.read_estuary(heron.utf8_lossy())
  (ranked, limit) = (exposure.ranked_beds(sound), Amount(230.0))
  problem = Problem { beds: ranked, limit, source_count: 5, measures: sound.layout.measures }
  text = proposal_text(funding.propose(problem, effort: 0), ranked, sound.layout, limit)
  expect text.lines()[2..4] == ["The search was cut short, so a better choice may exist.", ""]
}

test "cuts are only called the least if they were shown to be" {
  sound = refusals.read_estuary(heron.utf8_lossy())
  cuts = List<Cut>.filled(sound.layout.sources.size, 100)
  plans = Plans { equal: cuts, targeted: cuts, is_least: each(true, false) }
  text = plans_text(plans, exposure.ranked_beds(sound), sound.layout.sources)
  expect text.contains("removes the least load") == plans.is_least
  expect text.contains("may remove more load") == not plans.is_least
}
