// Checks that no sensor goes to the wrong machine, once the confirmed pairs show which is which.
import random
import ./comparing { Parsed }
import ./leftovers
import ./samples { settled }

// How the controller numbers the schedule's machines.
type Scheme = shifted | shuffled | by_site

// Returns how each machine's names begin.
fn prefixes(scheme: Scheme, count: Size, edit rng: random.Rng) -> List<Text> {
  shift = [0, 1, -1, 10][rng.below(4)]
  var order = List.filled_by(count, at => at + 1)
  rng.shuffle(edit order)
  List.filled_by(count, at => match scheme {
    :shifted => "CHLR{at + 1 + shift}"
    :shuffled => "CHLR{order[at]}"
    :by_site => "B{at % 2 + 1}CHLR{at / 2 + 1}"
  })
}

// Each has the function at F and the machine's number at #. The first two name one family.
const wordings: List<Str> = ["Chiller # F", "F of chiller #", "F chiller #", "CHLR-# F"]

const functions: List<(Str, Str)> = [("flow", "FLW|gpm"), ("speed", "SPD|Hz"), ("load", "LD|%")]

// The first `confirmed` rows of the two lists are pairs. `true_names` has every installed point.
type Lists {
  schedule: List<Text> = [],
  controller: List<Text> = [],
  confirmed: Size = 0,
  true_names: Map<Text, Text> = Map(),
  must_pair: List<Text> = [],  // the points whose numbering the confirmed pairs leave in no doubt
}

fn first_cell(row: Str) -> Str { row.cut('|').0 }

fn Lists.confirm(edit self, point: Str, name: Str) {
  @schedule.push(point)
  @controller.push(name)
  @true_names[first_cell(point)] = first_cell(name)
  @confirmed += 1
}

// Some points are never installed, and others are installed but not in the schedule.
fn Lists.add(edit self, point: Str, name: Str, is_clear: Bool, edit rng: random.Rng) {
  fate = rng.below(5)
  if fate != 0 { @schedule.push("{point}|{name.cut('|').1 else ""}") }
  if fate != 1 {
    @controller.push(name)
    @true_names[point] = first_cell(name)
  }

  if fate > 1 and is_clear { @must_pair.push(point) }
}

// Every machine's status is confirmed, and maybe a meter that has a number of its own.
fn draw(scheme: Scheme, edit rng: random.Rng) -> Lists {
  machines = prefixes(scheme, rng.between(2, 4), edit rng)
  var lists = Lists {}
  confirmed_wording = rng.below(wordings.size)
  status = wordings[confirmed_wording].replace("F", "status")
  for at, machine in machines {
    lists.confirm(status.replace("#", "{at + 1}"), "{machine}_STS")
  }

  has_meter = rng.below(2) == 0
  if has_meter {
    lists.confirm("Chiller {rng.between(1, 2)} power|kW", "MTR{rng.between(1, 4)}_KW|kW")
  }

  for (word, ending) in functions {
    drawn = rng.below(wordings.size)
    wording = wordings[drawn].replace("F", word)
    is_clear = max(drawn, confirmed_wording) <= 1 and scheme != :by_site and not has_meter
    for at, machine in machines {
      lists.add(wording.replace("#", "{at + 1}"), "{machine}_{ending}", is_clear, edit rng)
    }
  }

  lists
}

fn check_pairs(lists: Lists, seed: Int) {
  result = settled(
    lists.schedule.map(row => row[..]),
    lists.controller.map(row => row[..]),
    lists.confirmed,
  )
  plant = result.plant
  wrong = result.pairs
    .map(pair => (plant.schedule[pair.link.point].id, plant.controller[pair.link.name].id))
    .filter(((id, name)) => lists.true_names.get(id) != name)
  lost = leftovers.find(result, Parsed(plant))
    .filter(leftover => leftover.reason == :missing)
    .map(leftover => plant.schedule[leftover.point].id)
    .filter(id => lists.true_names.has(id))
  expect (seed, wrong, lost) == (seed, [], [])
  paired = result.pairs.map(pair => plant.schedule[pair.link.point].id)
  expect (seed, lists.must_pair.filter(id => not paired.has(id))) == (seed, [])
}

test "however machines are worded and numbered, none loses a sensor or takes another's" {
  set_time_limit(120s)
  scheme = each(Scheme.all)
  for seed in 0..500 {
    var rng = random.new(seed)
    check_pairs(draw(scheme, edit rng), seed)
  }
}

test "nor does one when the two lists tell machines apart in different ways" {
  set_time_limit(120s)
  scheduled = each(
    ["Pump 1", "Pump 2"],
    ["Pump A", "Pump B"],
    ["Pump 1A", "Pump 1B"],
    ["North pump", "West pump"],
    ["North pump 1", "West pump 1"],
  )
  installed = each(["PMP1", "PMP2"], ["PMP_A", "PMP_B"], ["PMP1_A", "PMP1_B"], ["X1PMP1", "X2PMP1"])
  for seed in 0..50 {
    var rng = random.new(seed), lists = Lists {}
    for at, machine in scheduled { lists.confirm("{machine} status", "{installed[at]}_STS") }
    for (word, ending) in functions {
      for at, machine in scheduled {
        lists.add("{machine} {word}", "{installed[at]}_{ending}", is_clear: false, edit rng)
      }
    }

    check_pairs(lists, seed)
  }
}
