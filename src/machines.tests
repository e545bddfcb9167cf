// Checks that no sensor goes to the wrong machine, once the confirmed pairs show which is which.
import random
import ./samples { fill, settled, unpaired }

// How the controller numbers the schedule's machines.
type Scheme = shifted | shuffled | by_site

// Returns how each machine's names begin.
fn prefixes(scheme: Scheme, count: Size, edit rng: random.Rng) -> List<Text> {
  shift = [0, 1, -1, 10][rng.below(4)]
  var order = List.filled_by(count, at => at + 1)
  rng.shuffle(edit order)
  List.filled_by(count, at => match scheme {
    :shifted => "CHLR{at + 1 + shift}"
    :shuffled => "CHLR{order[at]}"
    :by_site => "B{at % 2 + 1}CHLR{at / 2 + 1}"
  })
}

// Each has the function at F and the machine's number at #. The first two name one family.
const wordings: List<Str> = ["Chiller # F", "F of chiller #", "F chiller #", "CHLR-# F"]

const functions: List<(Str, Str)> = [("flow", "FLW|gpm"), ("speed", "SPD|Hz"), ("load", "LD|%")]

// The first `confirmed` rows of the two lists are pairs. `true_names` has every installed point.
type Lists {
  schedule: List<Text> = [],
  controller: List<Text> = [],
  confirmed: Size = 0,
  true_names: Map<Text, Text> = Map(),
  must_pair: List<Text> = [],  // the points whose numbering the confirmed pairs leave in no doubt
}

fn first_cell(row: Str) -> Str { row.cut('|').0 }

fn Lists.confirm(edit self, point: Str, name: Str) {
  @schedule.push(point)
  @controller.push(name)
  @true_names[first_cell(point)] = first_cell(name)
  @confirmed += 1
}

// Some points are never installed, and others are installed but not in the schedule.
fn Lists.add(edit self, point: Str, name: Str, is_clear: Bool, edit rng: random.Rng) {
  fate = rng.below(5)
  if fate != 0 { @schedule.push("{point}|{name.cut('|').1 else ""}") }
  if fate != 1 {
    @controller.push(name)
    @true_names[point] = first_cell(name)
  }

  if fate > 1 and is_clear { @must_pair.push(point) }
}

// Every machine's status is confirmed, and maybe a meter that has a number of its own.
fn draw(scheme: Scheme, edit rng: random.Rng) -> Lists {
  machines = prefixes(scheme, rng.between(2, 4), edit rng)
  var lists = Lists {}
  confirmed_wording = rng.below(wordings.size)
  for at, machine in machines {
    lists.confirm(fill(wordings[confirmed_wording], "status", at + 1), "{machine}_STS")
  }

  has_meter = rng.below(2) == 0
  if has_meter {
    lists.confirm("Chiller {rng.between(1, 2)} power|kW", "MTR{rng.between(1, 4)}_KW|kW")
  }

  for (word, ending) in functions {
    drawn = rng.below(wordings.size)
    is_clear = max(drawn, confirmed_wording) <= 1 and scheme != :by_site and not has_meter
    for at, machine in machines {
      lists.add(fill(wordings[drawn], word, at + 1), "{machine}_{ending}", is_clear, edit rng)
    }
  }

  lists
}

fn check_pairs(lists: Lists, seed: Int) {
  result = settled(lists.schedule, lists.controller, lists.confirmed)
  plant = result.plant
  wrong = result.pairs
    .map(pair => (plant.schedule[pair.link.point].id, plant.controller[pair.link.name].id))
    .filter(((id, name)) => lists.true_names.get(id) != name)
  lost = unpaired(result)
    .filter(leftover => leftover.reason == :missing)
    .map(leftover => plant.schedule[leftover.point].id)
    .filter(id => lists.true_names.has(id))
  expect (seed, wrong, lost) == (seed, [], [])
  paired = result.pairs.map(pair => plant.schedule[pair.link.point].id)
  expect (seed, lists.must_pair.filter(id => not paired.has(id))) == (seed, [])
}

test "however machines are worded and numbered, none loses a sensor or takes another's" {
  set_time_limit(120s)
  scheme = each(Scheme.all)
  for seed in 0..500 {
    var rng = random.new(seed)
    check_pairs(draw(scheme, edit rng), seed)
  }
}

test "no machine loses a sensor or takes another's when the lists tell them apart in different ways" {
  set_time_limit(120s)
  scheduled = each(
    ["Pump 1", "Pump 2"],
    ["Pump A", "Pump B"],
    ["Pump 1A", "Pump 1B"],
    ["North pump", "West pump"],
    ["North pump 1", "West pump 1"],
  )
  installed = each(["PMP1", "PMP2"], ["PMP_A", "PMP_B"], ["PMP1_A", "PMP1_B"], ["X1PMP1", "X2PMP1"])
  for seed in 0..50 {
    var rng = random.new(seed), lists = Lists {}
    for at, machine in scheduled { lists.confirm("{machine} status", "{installed[at]}_STS") }
    for (word, ending) in functions {
      for at, machine in scheduled {
        lists.add("{machine} {word}", "{installed[at]}_{ending}", is_clear: false, edit rng)
      }
    }

    check_pairs(lists, seed)
  }
}

// Each has the machine's letters at M, the function's at F and the machine's number at #.
const layouts: List<Str> = ["M_F#", "M_F_#", "MF#", "#_M_F", "F#_M", "B1_M_F#"]

test "no machine loses a sensor or takes another's when its number is apart from its letters" {
  set_time_limit(120s)
  layout = each(layouts)
  for seed in 0..400 {
    var rng = random.new(seed), lists = Lists {}
    count = rng.between(1, 3)
    shift = [0, 1, -1, 2, 10, 100][rng.below(6)]
    var numbers = List.filled_by(count, at => at + 1 + shift)
    if rng.below(4) == 0 { rng.shuffle(edit numbers) }
    confirmed_wording = wordings[rng.below(wordings.size)]
    for at, number in numbers {
      lists.confirm(
        fill(confirmed_wording, "status", at + 1),
        fill(layout, "STS", number, machine: "CHLR"),
      )
    }

    // The pump's numbers follow the same letters, and so do those of a chiller that's not
    // scheduled.
    has_pump = rng.below(2) == 0
    if has_pump {
      lists.confirm("Pump 1 status", fill(layout, "STS", 1, machine: "PMP"))
    }

    for (word, ending) in functions {
      wording = wordings[rng.below(wordings.size)]
      for at, number in numbers {
        name = fill(layout, ending, number, machine: "CHLR")
        lists.add(fill(wording, word, at + 1), name, is_clear: false, edit rng)
      }

      if has_pump {
        lists.add(
          "Pump 1 {word}",
          fill(layout, ending, 1, machine: "PMP"),
          is_clear: false,
          edit rng,
        )
      }

      if shift > 0 and rng.below(2) == 0 {
        lists.controller.push(fill(layout, ending, shift, machine: "CHLR"))
      }
    }

    check_pairs(lists, seed)
  }
}

test "a number that's apart from its letters shows the offset, even under other initials" {
  (machine, letters) = each(("Chiller ", "CH"), ("CH-", "CHLR"), ("Pump ", "P"))
  layout = each("M_F#", "#_M_F")
  schedule = ["{machine}1 flow", "{machine}2 flow"]
  controller = [2, 3, 1].map(number => fill(layout, "FLW", number, machine: letters))
  result = settled(schedule, controller, 1)
  expect result.pairs.map(pair => pair.link.name) == [0, 1]
}

test "an instrument's own number says nothing of its machine's" {
  schedule = ["Chiller 1 temperature|F", "Chiller 1 status", "Chiller 2 status"]
  result = settled(schedule, [each("TT17|F", "CH_TT201|F", "CUP_TT2|F"), "CH1_STS", "CH2_STS"], 1)
  expect result.pairs.map(pair => (pair.link.point, pair.link.name)) == [(0, 0), (1, 1), (2, 2)]
}

test "an instrument's own number shows no offset, even if other instruments share it" {
  schedule = ["Chiller 1 temperature|F", "Chiller 2 temperature|F"]
  expect settled(schedule, ["CH_TT101|F", "CH_TT102|F", "CH_TT105|F", "CH_FT101|gpm"], 1).pairs.size
    == 1
}

test "an unconfirmed number at the end of a name isn't held against a point, where none varies" {
  result = settled(["Pump 1 status", "Pump 2 power|kW"], ["B1_P_STS_0", "B1_P_KW_1|kW"], 0)
  expect unpaired(result).all(each => each.names.has(each.point))
}

test "letters that don't spell the machine may be its own, if other names have the same number" {
  layout = each("M_F_#", "#_M_F")
  names = [("EQ", "FLW|gpm", 11), ("P", "STS", 1), ("EQ", "KW|kW", 11), ("P", "KW|kW", 1)].map(
    ((machine, ending, number)) => fill(layout, ending, number, machine: machine)
  )
  schedule = ["Chiller 1 flow|gpm", "Pump 1 status", "Chiller 1 power|kW", "Pump 1 power|kW"]
  result = settled(schedule, names, 2)
  expect result.pairs.all(pair => pair.link.point == pair.link.name)
  expect unpaired(result).all(each => each.reason == :numbering and each.names == [2])
}
