// Checks names that run two of a machine's numbers together, as TWR12 does for "Tower 1-2".
import random
import ./points { Link, Plant }
import ./samples { fill, outcome, settled, unpaired }

// The tower's number is at #, and the cell's at @.
const wordings: List<Str> = [
  "Tower #-@ F",
  "Tower # cell @ F",
  "F of cell @ of tower #",
  "CT-#.@ F",
]

const namings: List<Str> = [
  "TWR#@_F", "B1_TWR#@_F", "TWR#0@F", "TWR0#0@_F", "TWR@#_F", "F_TWR#@", "TWR#@_F1",
]

const functions: List<(Str, Str)> = [("speed|Hz", "SPD|Hz"), ("current|A", "CUR|A")]

test "no cell takes another's sensor, and each is paired or in doubt over its own" {
  set_time_limit(120s)
  wording = each(wordings)
  naming = each(namings)
  for seed in 0..40 {
    var rng = random.new(seed), plant = Plant { schedule: [], controller: [] }, truth = List<Link>()

    // Some points are never installed, and others are installed but not in the schedule.
    for at in 0..9 {
      if rng.below(3) == 0 { continue }
      (tower, cell) = (at / 3 + 1, at % 3 + 1)
      for (word, letters) in functions {
        fate = rng.below(6)
        if fate > 1 {
          truth.push(Link { point: plant.schedule.size, name: plant.controller.size })
        }

        if fate != 0 {
          plant.schedule.push(samples.point(fill(wording, word, tower, cell)))
        }

        if fate != 1 {
          plant.controller.push(samples.point(fill(naming, letters, tower, cell)))
        }
      }
    }

    rng.shuffle(edit truth)
    result = samples.solved(plant, truth.first_items(rng.between(1, 3)))
    wrong = result.pairs.map(pair => pair.link).filter(link => not truth.has(link))
    lost = unpaired(result).filter(
      each => truth.any(
        link => link.point == each.point
          and (each.reason == :missing or not each.names.has(link.name))
      )
    )
    expect (seed, wrong.map(link => plant.schedule[link.point].id), lost) == (seed, [], [])
  }
}

test "the confirmed machine's other points are still paired, or never installed" {
  schedule = [
    "Tower 1-1 speed|Hz",
    "Tower 1-1 current|A",
    "Tower 1-1 flow|gpm",
    "Tower 2-1 speed|Hz",
  ]
  controller = ["TWR11_SPD|Hz", "TWR11_CUR|A", "TWR12_FLW|gpm", "TWR12_SPD|Hz", "TWR21_SPD|Hz"]
  expect outcome(settled(schedule, controller, 1)) == [
    "Tower 1-1 current = TWR11_CUR",
    "Tower 1-1 flow: missing",
    "Tower 2-1 speed: numbering TWR21_SPD TWR12_SPD",
  ]
}

test "a name with the point's own digits is a candidate, despite an offset or a remark" {
  point =
    each("Tower 2-1 speed", "Tower 2-1 speed (by the vendor, with manual bypass and line reactor)")
  result = settled(
    ["Tower 1-1 speed|Hz", "Tower 1 level|ft", "Tower 2 level|ft", "{point}|Hz"],
    ["TWR11_SPD|Hz", "TWR1_LVL|ft", "TWR2_LVL|ft", "TWR21_SPD|Hz"],
    2,
  )
  expect outcome(result)[0] == "Tower 2 level = TWR2_LVL"
  expect outcome(result)[1]
    == "{point}: {if point.has('(') { "partial" } else { "numbering" }} TWR21_SPD"
}

test "three numbers may be run together" {
  schedule = ["Tower 1-1-1 speed", "Tower 2-1-1 speed"]
  expect outcome(settled(schedule, ["TWR111_SPD", "TWR112_SPD", "TWR211_SPD"], 1))
    == ["Tower 2-1-1 speed: numbering TWR211_SPD TWR112_SPD"]
}

test "an offset still shows where the other number has a place of its own" {
  (wording, naming) =
    each(("Tower #-1 speed", "TWR1#_1_SPD"), ("Tower # cell 1 speed", "TWR1#_C1_SPD"))
  schedule = [wording.replace("#", "1"), wording.replace("#", "2")]
  controller = [naming.replace("#", "1"), naming.replace("#", "2")]
  expect outcome(settled(schedule, controller, 1)) == ["{schedule[1]} = {controller[1]}"]
}
