// Checks when a machine that has no pair is in doubt, and when it's called never installed.
import random
import ./comparing { Parsed }
import ./leftovers
import ./samples { settled }

// How the names of chillers 1 to 5 begin, and how many of them keep to the first one's offset.
const numberings: List<(List<Str>, Int)> = [
  (["CH101", "CH201", "CH301", "CH401", "CH501"], 1),
  (["C1EQ01", "C1EQ02", "C1EQ03", "C1EQ04", "C1EQ05"], 1),
  (["B1CH10", "B1CH20", "B1CH30", "B1CH40", "B1CH50"], 1),
  (["CH1", "CH2", "CH7", "CH8", "CH9"], 2),
  (["CH1", "CH2", "CH3", "CH4", "CH5"], 5),
  (["CH11", "CH12", "CH13", "CH14", "CH15"], 5),
]

const functions: List<(Str, Str)> = [("status", "STS|"), ("flow", "FLW|gpm"), ("speed", "SPD|Hz")]

// A point or a name, by its positions in a numbering and in `functions`.
data Slot { machine: Size, function: Size }

// Draws some of the points of the first few machines. Chiller 1's status always comes first.
fn draw(machines: Size, edit rng: random.Rng) -> List<Slot> {
  var slots: List<Slot> = [Slot { machine: 0, function: 0 }]
  for machine in 0..machines {
    if machine > 0 and rng.below(4) == 0 { continue }
    for function in 0..functions.size {
      if rng.below(4) > 0 { slots.push_unique(Slot { machine, function }) }
    }
  }

  slots
}

test "a machine with no pair is in doubt just where a name that's no machine's reads as its point" {
  set_time_limit(120s)
  (prefixes, regular) = each(numberings)
  wording = each("Chiller # F", "F of chiller #")
  for seed in 0..200 {
    var rng = random.new(seed)
    points = draw(4, edit rng)
    names = draw(5, edit rng)
    schedule = points.map(slot => {
      (word, ending) = functions[slot.function]
      "{wording.replace("F", word).replace("#", "{slot.machine + 1}")}|{ending.cut('|').1 else ""}"
    })

    controller = names.map(slot => "{prefixes[slot.machine]}_{functions[slot.function].1}")
    result = settled(schedule.map(row => row[..]), controller.map(row => row[..]), 1)
    expect result.pairs.all(pair => points[pair.link.point] == names[pair.link.name])

    // The confirmed pair shows whose a name is only for the first `regular` machines.
    unowned = result.open_names().filter(
      name => names[name].machine >= regular
        or points.all(point => point.machine != names[name].machine)
    )
    for leftover in leftovers.find(result, Parsed(result.plant)) {
      point = points[leftover.point]
      has_pair = result.pairs.any(pair => points[pair.link.point].machine == point.machine)
      candidates = unowned.filter(name => not has_pair and names[name].function == point.function)
      if candidates.is_empty() {
        expect (seed, point, leftover.reason) == (seed, point, :missing)
      } else {
        expect (seed, point, leftover.reason, leftover.names)
          == (seed, point, :numbering, candidates)
      }
    }
  }
}
