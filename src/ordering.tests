// Checks names that have two numbers after the same letters, whichever way round each list is.
import random
import ./ledger { Ledger }
import ./points { Link, Plant }
import ./samples { fill, made, outcome, settled, unpaired }

// The chiller's number is at #, and the compressor's at @.
const wordings: List<Str> = [
  "Compressor @ of chiller # F",
  "Chiller # compressor @ F",
  "F of compressor @, chiller #",
]

const namings: List<Str> = ["C#_C@_F", "C@_C#_F", "B1C0#C0@F", "EQ@_EQ#_F", "FC#C@"]

const functions: List<(Str, Str)> = [("current|A", "AMPS|A"), ("speed|Hz", "SPD|Hz")]

data Slot { chiller: Int, compressor: Int, function: Size }

// Each function of 3 compressors on each of 3 chillers, in any order.
fn all_slots(edit rng: random.Rng) -> List<Slot> {
  var slots = List.filled_by(18, at => Slot {
    chiller: at / 6 + 1,
    compressor: at / 2 % 3 + 1,
    function: at % 2,
  })

  rng.shuffle(edit slots)
  slots
}

// A point's own name is in the same row. `renumber` gives the numbers that the name has.
fn solved(
  slots: [Slot],
  naming: Str,
  confirmed: [Size],
  edit rng: random.Rng,
  renumber: fn(Slot) -> Slot,
) -> Ledger {
  var plant = Plant { schedule: [], controller: [] }
  for slot in slots {
    (word, letters) = functions[slot.function]
    wording = wordings[rng.below(wordings.size)]
    named = renumber(slot)
    plant.schedule.push(samples.point(fill(wording, word, slot.chiller, slot.compressor)))
    plant.controller.push(samples.point(fill(naming, letters, named.chiller, named.compressor)))
  }

  samples.solved(plant, confirmed.map(at => Link { point: at, name: at }))
}

test "two numbers that differ are paired once a confirmed pair shows their order, and no sooner" {
  set_time_limit(120s)
  naming = each(namings)
  for seed in 0..100 {
    var rng = random.new(seed)
    slots = all_slots(edit rng)
    result = solved(slots, naming, [0], edit rng, slot => slot)
    is_shown = slots[0].chiller != slots[0].compressor
    expect result.pairs.all(pair => pair.link.point == pair.link.name)
    expect result.entries.all(
      entry => entry.lesson is not :renumbering(_, _, _, _)
        and (entry.lesson is not :offset(_, _, _) or entry.lesson is :offset(_, _, 0))
    )

    left = unpaired(result)
    for at, slot in slots {
      turned = Slot { ..slot, chiller: slot.compressor, compressor: slot.chiller }
      doubt = left.first_where(each => each.point == at)
      if is_shown or turned == slot {
        expect (seed, slot, doubt) == (seed, slot, none)
      } else {
        some(found) = doubt else panic("{slot} was paired, with seed {seed}")
        expect found.reason == :numbering
        expect Set.of(found.names.map(name => slots[name])) == Set.of([slot, turned])
      }
    }
  }
}

// The last has chillers 1 and 2 swapped.
const chiller_numbers: List<List<Int>> = [[11, 12, 13], [0, 1, 2], [4, 5, 6], [2, 1, 3]]

test "when chillers are renumbered, no compressor takes another's sensor or is called missing" {
  set_time_limit(120s)
  naming = each(namings)
  numbers = each(chiller_numbers)
  for seed in 0..50 {
    var rng = random.new(seed)
    slots = all_slots(edit rng)

    // A pair is confirmed on each chiller.
    confirmed: List<Size> = [1, 2, 3].map(
      chiller => slots.find_where(slot => slot.chiller == chiller) else panic("it's there")
    )
    result = solved(slots, naming, confirmed, edit rng, slot => Slot {
      ..slot,
      chiller: numbers[slot.chiller - 1],
    })

    expect (seed, result.pairs.filter(pair => pair.link.point != pair.link.name)) == (seed, [])
    for leftover in unpaired(result) {
      expect (seed, leftover.reason, leftover.names.has(leftover.point)) == (seed, :numbering, true)
    }
  }
}

test "confirmed pairs that disagree about the order show none" {
  schedule = ["Cell 2 of chiller 1 amps", "Cell 3 of chiller 1 amps", "Cell 3 of chiller 2 amps"]
  expect made(settled(schedule, ["C1_C2_AMPS", "C3_C1_AMPS", "C2_C3_AMPS", "C3_C2_AMPS"], 2))
    .is_empty()
}

test "three numbers after the same letters have an order" {
  schedule = ["Cell 3 of circuit 2 of chiller 1 amps", "Cell 1 of circuit 3 of chiller 2 amps"]
  expect made(settled(schedule, ["C1_C2_C3_AMPS", "C1_C3_C2_AMPS", "C2_C3_C1_AMPS"], 1))
    == ["Cell 1 of circuit 3 of chiller 2 amps = C2_C3_C1_AMPS deduced(1)"]
}

test "two machines of one family aren't taken in the words' order" {
  schedule = ["Pump 1, pump 2 flow", "Pump 3, pump 4 flow"]
  expect made(settled(schedule, [each("P1_P2_FLW", "P2_P1_FLW"), "P3_P4_FLW", "P4_P3_FLW"], 1))
    .is_empty()
}

test "a pair that shows no order leaves an offset standing, unless it goes against it" {
  schedule = ["Cell 1 of chiller 1 amps", "Chiller 3 status", "Chiller 2 status"]
  expect made(settled(schedule, ["C11_C1_AMPS", "C13_STS", "C12_STS"], 2))
    == ["Chiller 2 status = C12_STS deduced(1)"]
  expect made(settled(schedule, ["C2_C4_AMPS", "C3_STS", "C2_STS"], 2)).is_empty()
}

test "a name in either order is a candidate, even if its units are wrong" {
  result = settled(
    ["Cell 1 of chiller 1 amps|A", "Cell 2 of chiller 1 amps|A"],
    ["C1_C1_AMPS|A", "C1_C2_AMPS|psi", "C2_C1_AMPS|A"],
    1,
  )
  expect unpaired(result).map(each => each.names) == [[1, 2]]
}

test "numbers with no letters before them keep the description's order" {
  result = settled(
    ["Compressor 1 of chiller 1 current", "Compressor 2 of chiller 1 current"],
    ["1_1_AMPS", "1_2_AMPS", "2_1_AMPS"],
    1,
  )
  expect outcome(result) == ["Compressor 2 of chiller 1 current = 2_1_AMPS"]
}
