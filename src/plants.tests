// Tries the whole matcher on made-up plants, whose true pairs are known.
import random
import ./comparing { Parsed }
import ./glossary { Glossary }
import ./ledger { Ledger }
import ./leftovers
import ./matching
import ./points { Link, Plant, Point }
import ./samples

// Each word, and the ways that an installer might write it.
const habits: List<Str> = [
  "chiller CH CHL CHLR",
  "chilled CH CHL",
  "condenser C CD CND",
  "water W",
  "pump P PMP",
  "cooling C",
  "tower T TWR",
  "supply S SUP",
  "return R RET",
  "temperature T TMP TEMP",
  "oil O OIL",
  "pressure P PR PRS",
  "flow F FLW GPM",
  "power KW PWR",
  "status S ST STS",
  "speed SPD",
  "setpoint SP STPT",
  "enable EN ENA",
  "fan F FAN",
  "basin B BSN",
  "alarm A ALM",
]

// Each family, and its points.
const families: List<Str> = [
  "chiller;chilled water supply temperature|F;chilled water return temperature|F;condenser water supply temperature|F;condenser water return temperature|F;oil temperature|F;oil pressure|psi;condenser pressure|psi;chilled water flow|gpm;power|kW;status;alarm;enable||BO;supply temperature setpoint|F|AO",
  "chilled water pump;status;speed|%|AO;enable||BO;power|kW",
  "condenser water pump;status;speed|%|AO;enable||BO",
  "cooling tower;fan status;fan speed|%|AO;basin temperature|F;fan alarm",
]

// Each family's tag, and the ways that an installer might write it.
const tags: List<Str> = ["CH CH CHL CHLR EQ", "P P PMP PUMP", "CWP CWP CDP", "CT CT CTWR TWR"]

// How the schedule calls a machine: "chiller 1" or "CH 1".
type Naming = by_words | by_tags

// `true_names` has the name for each id that was installed.
type Site { plant: Plant, confirmed: List<Link>, true_names: Map<Text, Text> }

// One pair is confirmed in each of the first `confirmed_families`.
fn made_up(seed: Int, confirmed_families: Int, naming: Naming = :by_words) -> Site {
  var rng = random.new(seed), written = Map<Text, Text>()
  for habit in habits {
    words = habit.words().list()
    written[words[0]] = words[rng.between(1, words.size - 1)]
  }

  prefix = ["", "B1", "PLANT."][rng.below(3)]
  gap = ["", "_", "-"][rng.below(3)]
  var schedule = List<Point>(), controller = List<Point>(), true_names = Map<Text, Text>()
  var confirmed_ids = List<Text>()
  for rank, family in families {
    parts = family.split(';').list()
    shift = [0, 0, 1, -1, 10][rng.below(5)]
    (machine, equipment) = match naming {
      :by_words => (parts[0], prefix + parts[0].words().map(word => written[word]).join(""))
      :by_tags => {
        spellings = tags[rank].words().list()
        (spellings[0], prefix + spellings[rng.between(1, spellings.size - 1)])
      }
    }

    for number in 1..=rng.between(2, 3) {
      for at, row in parts[1..] {
        planned = samples.point(row)
        id = "{machine} {number} {planned.text}"
        name = "{equipment}{(number + shift).zero_pad(2)}{gap}"
          + planned.text.words().map(word => written[word]).join(gap)
        is_confirmed = rank < confirmed_families and number == 1 and at == 0
        if is_confirmed { confirmed_ids.push(id) }

        // Some are never installed, and others are installed but not in the schedule.
        fate = if is_confirmed { 2 } else { rng.below(15) }
        if fate != 0 { schedule.push(Point { ..planned, id, text: id }) }
        if fate != 1 {
          controller.push(Point { ..planned, id: name, text: name })
          true_names[id] = name
        }
      }
    }
  }

  rng.shuffle(edit controller)
  confirmed = confirmed_ids.map(id => Link {
    point: schedule.find_where(point => point.id == id) else panic("it's scheduled"),
    name: controller.find_where(name => name.id == true_names[id]) else panic("it's installed"),
  })

  Site { plant: Plant { schedule, controller }, confirmed, true_names }
}

fn solved(plant: Plant, confirmed: [Link]) -> Ledger {
  var result = Ledger(plant, confirmed)
  matching.settle_all(edit result, Parsed(plant))
  result
}

fn named_pairs(result: Ledger) -> List<(Text, Text)> {
  result.pairs
    .map(
      pair => (
        result.plant.schedule[pair.link.point].id,
        result.plant.controller[pair.link.name].id,
      )
    )
    .sorted()
}

// Checks that no pair is wrong and that no installed sensor is called missing. Returns the
// percentage of the true pairs that were found.
fn percent_found(confirmed_families: Int, naming: Naming = :by_words) -> Int {
  var installed = 0, paired = 0
  for seed in 0..200 {
    site = made_up(seed, confirmed_families, naming)
    result = solved(site.plant, site.confirmed)
    for (id, name) in named_pairs(result) {
      expect (seed, id, site.true_names.get(id)) == (seed, id, name)
    }

    for leftover in leftovers.find(result, Parsed(site.plant)) {
      id = site.plant.schedule[leftover.point].id
      if leftover.reason == :missing { expect (seed, site.true_names.get(id)) == (seed, none) }
    }

    installed += site.plant.schedule.count(point => site.true_names.has(point.id))
    paired += result.pairs.size
  }

  paired * 100 / installed
}

test "one confirmed pair for each family finds every pair" {
  set_time_limit(120s)
  expect percent_found(4) == 100
}

test "so it does when the schedule calls machines by their tags" {
  set_time_limit(120s)
  expect percent_found(4, :by_tags) == 100
}

test "one confirmed pair in all finds nearly every pair" {
  set_time_limit(120s)
  expect percent_found(1) >= 90
}

test "with nothing confirmed, no pair is wrong" {
  set_time_limit(120s)
  expect percent_found(0) >= 25  // Two sites in three have a prefix, which takes a pair to learn.
}

test "the order of the lists decides nothing" {
  site = made_up(each(0..20), each(1, 4))
  plant = site.plant
  turned = Plant { schedule: plant.schedule.reversed(), controller: plant.controller.reversed() }
  confirmed = site.confirmed.reversed().map(link => Link {
    point: plant.schedule.size - 1 - link.point,
    name: plant.controller.size - 1 - link.name,
  })

  expect named_pairs(solved(turned, confirmed)) == named_pairs(solved(plant, site.confirmed))
}

// Few enough scraps that descriptions and names often overlap.
const scraps: List<Str> = [
  "chiller", "CH", "C", "temp", "T", "water", "W", "on", "Ä", "0", "1", "2", "two",
  "9223372036854775807", " ", "_", ",",
]

fn jumbled_points(edit rng: random.Rng) -> List<Point> {
  var listed = List<Point>()
  for _ in 0..rng.below(7) {
    var row = ""
    for _ in 0..rng.below(6) {
      row.add(scraps[rng.below(scraps.size)] + ["", " "][rng.below(2)])
    }

    listed.push(
      samples.point(row + ["|F", "|F", "|C", "|psi", "|", "|F|AO", "|F|AV"][rng.below(7)])
    )
  }

  listed
}

test "jumbled lists never trip the ledger's checks, and leave no point out" (
  seed: u64,
  confirms: List<(u8, u8)>,
) {
  var rng = random.new(seed)
  plant = Plant { schedule: jumbled_points(edit rng), controller: jumbled_points(edit rng) }
  var confirmed = List<Link>()
  for (point, name) in confirms.first_items(3) {
    link = Link { point: point % 4, name: name % 4 }
    is_new = confirmed.all(other => other.point != link.point and other.name != link.name)
    if plant.has(link) and plant.fit(link) != :incompatible and is_new { confirmed.push(link) }
  }

  result = solved(plant, confirmed)
  left = leftovers.find(result, Parsed(plant)).map(leftover => leftover.point)
  expect (result.pairs.map(pair => pair.link.point) + left).sorted()
    == List.filled_by(plant.schedule.size, at => at)
}

test "a cited pair is settled again by just the lessons that came before" {
  site = made_up(each(0..10), 1)
  result = solved(site.plant, site.confirmed)
  parsed = Parsed(site.plant)
  for at, entry in result.entries {
    for cite in entry.cites {
      pair = result.pairs[cite]
      :deduced(round) = pair.basis else continue
      expect pair.lessons_known <= at
      earlier = Glossary(result.entries[..pair.lessons_known].map(each => each.lesson))
      taken = result.pairs.filter(
        other => other.basis == :confirmed or (other.basis is :deduced(r) and r < round)
      )
      expect stands_out(pair.link, taken.map(other => other.link), site.plant, parsed, earlier)
    }
  }
}

// Says whether the glossary, with no guessing, reads a link better than any open rival.
fn stands_out(link: Link, taken: [Link], plant: Plant, parsed: Parsed, known: Glossary) -> Bool {
  rivals = List.filled_by(plant.schedule.size, point => Link { ..link, point })
    + List.filled_by(plant.controller.size, name => Link { ..link, name })
  own = strength(link, parsed, known)
  rivals.all(
    rival => rival == link
      or taken.any(other => other.point == rival.point or other.name == rival.name)
      or plant.fit(rival) == :incompatible
      or parsed.compare(rival, known, :by_glossary).agreement() == :ruled_out
      or parsed.rules_out(rival, known)
      or strength(rival, parsed, known) < own
  )
}

fn strength(link: Link, parsed: Parsed, known: Glossary) -> (Bool, Int) {
  comparison = parsed.compare(link, known, :by_glossary)
  (
    comparison.is_fully_read() and comparison.agreement() == :certain,
    comparison.terms_read(counts_guesses: false),
  )
}
