// Tries the whole matcher on made-up plants, whose true pairs are known.
import ./comparing { Parsed }
import ./glossary { Glossary, Lesson }
import ./ledger { Ledger }
import ./points { Link, Plant }
import ./reading { Mode }
import ./samples { solved, unpaired }
import ./sites { Design, Installer, made_up }

fn named_pairs(result: Ledger) -> List<(Text, Text)> {
  result.pairs
    .map(
      pair => (
        result.plant.schedule[pair.link.point].id,
        result.plant.controller[pair.link.name].id,
      )
    )
    .sorted()
}

// What went wrong on 200 plants, each with its seed, and how many of the true pairs were found.
data Marks {
  wrong_pairs: List<(Int, Text, Text)> = [],
  false_entries: List<(Int, Lesson)> = [],
  wrongly_missing: List<(Int, Text)> = [],
  percent_found: Int = 0,
}

fn mark(confirmed_families: Int, design: Design) -> Marks {
  var marks = Marks {}, installed = 0, paired = 0
  for seed in 0..200 {
    site = made_up(seed, confirmed_families, design)
    result = solved(site.plant, site.confirmed)
    for (id, name) in named_pairs(result) {
      if site.true_names.get(id) == name {
        paired += 1
      } else {
        marks.wrong_pairs.push((seed, id, name))
      }
    }

    for entry in result.entries {
      if not site.installer.agrees_with(entry.lesson) {
        marks.false_entries.push((seed, entry.lesson))
      }
    }

    for leftover in unpaired(result) {
      id = site.plant.schedule[leftover.point].id
      if leftover.reason == :missing and site.true_names.has(id) {
        marks.wrongly_missing.push((seed, id))
      }
    }

    installed += site.plant.schedule.count(point => site.true_names.has(point.id))
  }

  Marks { ..marks, percent_found: paired * 100 / installed }
}

// Checks that nothing went wrong.
fn percent_found(confirmed_families: Int, design: Design = sites.by_words) -> Int {
  marks = mark(confirmed_families, design)
  expect marks == Marks { percent_found: marks.percent_found }
  marks.percent_found
}

test "one confirmed pair for each family finds every pair" {
  set_time_limit(120s)
  expect percent_found(4) == 100
}

test "one confirmed pair for each family finds every pair when machines go by their initials" {
  set_time_limit(120s)
  expect percent_found(4, sites.by_initials) == 100
}

test "one confirmed pair in all finds nearly every pair" {
  set_time_limit(120s)
  expect percent_found(1) >= 90
}

test "with nothing confirmed, no pair is wrong" {
  set_time_limit(120s)
  expect percent_found(0) >= 25  // Two sites in three have a prefix, which takes a pair to learn.
}

test "families with look-alike initials aren't taken for each other" {
  set_time_limit(120s)
  (confirmed_families, least) = each((4, 100), (2, 80), (1, 75), (0, 10))
  expect percent_found(confirmed_families, sites.by_alike_initials) >= least
}

test "one confirmed pair for each family finds every pair of a heating plant" {
  set_time_limit(120s)
  expect percent_found(5, sites.heating_plant) == 100
}

// The rest are in doubt, where F spells both "fan" and "filter".
test "nearly every pair of a heating plant is found by initials, though a site code may look like them" {
  set_time_limit(120s)
  expect percent_found(5, sites.heating_by_initials) >= 99
}

// These marks are a measurement, and not a target. The wrong pair is one that the report says to
// check: DR is "drain", whose sensor isn't scheduled. No pair teaches that I is "current".
test "on plants that the matcher was never tuned on, one pair is wrong and no glossary entry is" {
  set_time_limit(120s)
  has_initials = each(false, true)
  design = if has_initials { sites.cold_store_by_initials } else { sites.cold_store }
  marks = mark(5, design)
  wrong: List<(Int, Text, Text)> = [(65, "evaporator 2 defrost temperature", "B1EVAP12-DR-TEMP")]
  expect marks.wrong_pairs == if has_initials { [] } else { wrong }
  expect marks.false_entries == [] and marks.percent_found >= 98
  for (seed, id) in marks.wrongly_missing {
    expect id.ends_with("current") and made_up(seed, 5, design).installer.written["current"] == "I"
  }
}

test "plants that once taught a look-alike word now have a true glossary" {
  site = each(
    made_up(332, 5, sites.heating_by_initials),
    made_up(473, 0, sites.by_alike_initials),
    made_up(each(128, 328, 474), 0, Design { odds: 5 }),
  )
  result = solved(site.plant, site.confirmed)
  expect result.entries.all(entry => site.installer.agrees_with(entry.lesson))
  expect named_pairs(result).all(((id, name)) => site.true_names.get(id) == name)
}

test "a false glossary entry is told from a true one" {
  installer = Installer {
    prefix: "B1",
    written: Map.of_pairs([("chilled", "CH"), ("water", "W")]),
    shifts: Map.of_pairs([("chiller", 10)]),
  }

  expect installer.agrees_with(
    each(
      :abbreviation("ch w", ["chilled", "water"]),
      :offset("chiller", ["ch"], 10),
      :extra_letters("b"),
    )
  )
  expect not installer.agrees_with(
    each(
      :abbreviation("c", ["chilled"]),
      :abbreviation("chw", ["chilled"]),
      :offset("chiller", ["ch"], 0),
      :renumbering("chiller", "ch", 1, 2),
      :extra_letters("ch"),
      :extra_number("b", 2),
      :omission("chilled"),
    )
  )
}

test "the order of the lists decides nothing" {
  site = made_up(each(0..20), each(1, 4))
  plant = site.plant
  turned = Plant { schedule: plant.schedule.reversed(), controller: plant.controller.reversed() }
  confirmed = site.confirmed.reversed().map(link => Link {
    point: plant.schedule.size - 1 - link.point,
    name: plant.controller.size - 1 - link.name,
  })

  expect named_pairs(solved(turned, confirmed)) == named_pairs(solved(plant, site.confirmed))
}

test "jumbled lists never trip the ledger's checks, and leave no point out" (
  seed: u64,
  confirms: List<(u8, u8)>,
) {
  (plant, confirmed) = sites.jumbled(seed, confirms)
  result = solved(plant, confirmed)
  left = unpaired(result).map(leftover => leftover.point)
  expect (result.pairs.map(pair => pair.link.point) + left).sorted()
    == List.filled_by(plant.schedule.size, at => at)
}

test "a cited pair is settled again by just the lessons that came before" {
  site = made_up(each(0..10), 1)
  result = solved(site.plant, site.confirmed)
  parsed = Parsed(result)
  for at, entry in result.entries {
    for cite in entry.cites {
      pair = result.pairs[cite]
      :deduced(round) = pair.basis else continue
      expect pair.lessons_known <= at
      earlier = Glossary(result.entries[..pair.lessons_known].map(each => each.lesson))
      taken = result.pairs.filter(
        other => other.basis == :confirmed or (other.basis is :deduced(r) and r < round)
      )
      expect stands_out(pair.link, taken.map(other => other.link), site.plant, parsed, earlier)
    }
  }
}

// Says whether the glossary, with no guessing, reads a link better than any open rival.
fn stands_out(link: Link, taken: [Link], plant: Plant, parsed: Parsed, known: Glossary) -> Bool {
  rivals = List.filled_by(plant.schedule.size, point => Link { ..link, point })
    + List.filled_by(plant.controller.size, name => Link { ..link, name })
  own = strength(link, parsed, known)
  rivals.all(
    rival => rival == link
      or taken.any(other => other.point == rival.point or other.name == rival.name)
      or plant.fit(rival) == :incompatible
      or parsed.compare(rival, known, :by_glossary).agreement() == :ruled_out
      or parsed.rules_out(rival, known)
      or strength(rival, parsed, known) < own
  )
}

fn strength(link: Link, parsed: Parsed, known: Glossary) -> (Bool, Int) {
  comparison = parsed.compare(link, known, :by_glossary)
  (
    comparison.is_fully_read() and comparison.agreement() == :certain,
    comparison.terms_read(counts_guesses: false),
  )
}

test "an abbreviation cites only pairs that have its letters and its words" (seed: u32) {
  site = made_up(seed, each(4, 1), sites.by_alike_initials)
  result = solved(site.plant, site.confirmed)
  parsed = Parsed(result)
  for entry in result.entries {
    :abbreviation(letters, words) = entry.lesson else continue
    for link in entry.cites.map(cite => result.pairs[cite].link) {
      expect parsed.names[link.name].spaced.contains(letters)
      expect words.all(word => parsed.descriptions[link.point].words.has(word))
    }
  }
}

// The proof that no rival is overlooked takes the weighing as it is, with this shortcut in it.
test "a name that's skipped unread for its number would have been no rival" {
  set_time_limit(120s)
  site = made_up(each(0..20), each(4, 1), each(sites.by_words, sites.by_alike_initials))
  result = solved(site.plant, site.confirmed)
  known = result.glossary()
  parsed = Parsed(result)
  for point in 0..site.plant.schedule.size {
    for name in 0..site.plant.controller.size {
      link = Link { point, name }
      if not parsed.rules_out(link, known) { continue }
      for mode in [Mode.by_glossary, :by_spelling] {
        comparison = parsed.compare(link, known, mode)
        expect not comparison.is_fully_read() or comparison.agreement() == :ruled_out
      }
    }
  }
}
