// Checks when a machine that has no pair is in doubt, and when it's called never installed.
import random
import ./samples { explained, fill, settled, unpaired }

// How the names of chillers 1 to 5 begin, and how many of them keep to the first one's offset.
const numberings: List<(List<Str>, Int)> = [
  (["CH101", "CH201", "CH301", "CH401", "CH501"], 1),
  (["C1EQ01", "C1EQ02", "C1EQ03", "C1EQ04", "C1EQ05"], 1),
  (["B1CH10", "B1CH20", "B1CH30", "B1CH40", "B1CH50"], 1),
  (["CH1", "CH2", "CH7", "CH8", "CH9"], 2),
  (["CH1", "CH2", "CH3", "CH4", "CH5"], 5),
  (["CH11", "CH12", "CH13", "CH14", "CH15"], 5),
]

// The units all clash, so that no name is a partial match for another function.
const functions: List<(Str, Str)> = [
  ("status|on/off", "STS|on/off"),
  ("flow|gpm", "FLW|gpm"),
  ("speed|Hz", "SPD|Hz"),
]

// A point or a name, by its positions in a numbering and in `functions`.
data Slot { machine: Size, function: Size }

// Draws some of the points of the first few machines. Chiller 1's status always comes first.
fn draw(machines: Size, edit rng: random.Rng) -> List<Slot> {
  var slots: List<Slot> = [Slot { machine: 0, function: 0 }]
  for machine in 0..machines {
    if machine > 0 and rng.below(4) == 0 { continue }
    for function in 0..functions.size {
      if rng.below(4) > 0 { slots.push_unique(Slot { machine, function }) }
    }
  }

  slots
}

test "a machine with no pair is in doubt just where a name that's no machine's reads as its point" {
  set_time_limit(120s)
  (prefixes, regular) = each(numberings)
  wording = each("Chiller # F", "F of chiller #")
  for seed in 0..200 {
    var rng = random.new(seed)
    points = draw(4, edit rng)
    names = draw(5, edit rng)
    schedule = points.map(slot => fill(wording, functions[slot.function].0, slot.machine + 1))
    controller = names.map(slot => "{prefixes[slot.machine]}_{functions[slot.function].1}")
    result = settled(schedule, controller, 1)
    expect result.pairs.all(pair => points[pair.link.point] == names[pair.link.name])

    // The confirmed pair shows whose a name is only for the first `regular` machines.
    unowned = result.open_names().filter(
      name => names[name].machine >= regular
        or points.all(point => point.machine != names[name].machine)
    )
    for leftover in unpaired(result) {
      point = points[leftover.point]
      has_pair = result.pairs.any(pair => points[pair.link.point].machine == point.machine)

      // At site C1, every name looks like chiller 1's with another site number, so is its
      // candidate.
      is_open = not has_pair or (point.machine == 0 and prefixes[0].starts_with("C1"))
      candidates = unowned.filter(name => is_open and names[name].function == point.function)
      if candidates.is_empty() {
        expect (seed, point, leftover.reason) == (seed, point, :missing)
      } else {
        expect (seed, point, leftover.reason, leftover.names)
          == (seed, point, :numbering, candidates)
      }
    }
  }
}

test "a machine's pair counts however it's worded, and so does a pair on one of its parts" {
  (paired, name) = each(
    ("Status of chiller 2", "CH2_STS"),
    ("Run status chiller 2", "CH2_R_STS"),
    ("Chiller 2 motor 1 status", "CH2_M1_STS"),
  )
  (first, second, ending) = each(
    ("Chiller 1 flow", "Chiller 2 flow", "FLW"),
    ("Flow chiller 1", "Flow chiller 2", "FLW"),
    ("Chiller 1 flow 1", "Chiller 2 flow 1", "FLW1"),
  )
  names = ["CH1_{ending}", name, "CH3_{ending}"]
  expect explained(settled([first, paired, second], names, 2)) == "missing"
}

test "another family's pair or number doesn't count" {
  schedule = [
    "Status chilled pump 1",
    "Status hot pump 2",
    "Status hot pump 7",
    "Status chilled pump 2",
  ]
  expect explained(settled(schedule, ["CP1_STS", "HP2_STS", "CP7_STS"], 2)) == "numbering CP7_STS"
}

test "a part that has no pair is a machine of its own" {
  schedule = ["Chiller 1 motor 1 status", "Chiller 2 motor 2 status", "Chiller 1 motor 2 status"]
  expect explained(settled(schedule, ["CH1_M1_STS", "CH2_M2_STS", "CH2_M1_STS"], 1))
    == "numbering CH2_M1_STS"
}

test "a name is no stray if it's numbered as another family's pair is" {
  schedule = ["Chilled pump 1 flow", "Hot pump 1 status", "Chilled pump 2 flow"]
  expect explained(settled(schedule, ["P1_FLW", "P3_STS", "P3_FLW"], 2)) == "missing"
  expect explained(settled(schedule, ["P1_FLW", "P3_STS", "P4_FLW"], 2)) == "numbering P4_FLW"
}

test "a stray gives way to a name with the right number, and has to fit in kind and units" {
  schedule = ["Chiller 1 flow|gpm", "Chiller 2 flow|gpm"]
  expect explained(settled(schedule, ["CH1_FLW|gpm", "CH2_FLW", "CH7_FLW|gpm"], 1))
    == "unsure_fit CH2_FLW"
  expect explained(settled(schedule, ["CH1_FLW|gpm", "CH7_FLW|psi", "CH8_FLW|gpm|AO"], 1))
    == "missing"
  expect explained(settled(schedule, ["CH1_FLW|gpm", "CH2_X|gpm", "CH7_FLW"], 1))
    == "numbering CH7_FLW"
}
