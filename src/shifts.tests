// Checks which shifts are made unasked, for every small series of machines.
import ./ledger { Ledger }
import ./samples { settled, unpaired }

// How each list words a point, with the machine's number at #.
const layouts: List<(Str, Str)> = [
  ("Chiller # supply temperature|F", "CH#_SWT|F"),
  ("Supply temperature chiller #|F", "CHILLER0#ST|F"),
  ("Chiller # supply temperature|F", "SWT_CH#|F"),
]

// A pump that's shifted by 2 is confirmed, and so are the first `confirmed` chillers.
fn chillers(scheduled: [Int], installed: [Int], layout: (Str, Str), confirmed: Size) -> Ledger {
  schedule = ["Pump 1 supply temperature|F"] + scheduled.map(n => layout.0.replace("#", "{n}"))
  controller = ["P3_SWT|F"] + installed.map(n => layout.1.replace("#", "{n}"))
  settled(schedule, controller, 1 + confirmed)
}

// Returns each paired chiller's number in the schedule, and in the controller.
fn paired(result: Ledger, scheduled: [Int], installed: [Int]) -> List<(Int, Int)> {
  result.pairs[1..]
    .map(pair => (scheduled[pair.link.point - 1], installed[pair.link.name - 1]))
    .sorted()
}

test "a whole series is paired unasked only if it's equal, from 0 or tens apart" {
  set_time_limit(120s)
  layout = each(layouts)
  scheduled = each([1, 2], [3, 4], [1, 2, 3], [2, 5], [11, 12], [1, 11], [21, 22, 24])
  for first in 0..45 {
    shift = first - scheduled[0]
    installed = scheduled.map(number => number + shift)
    overlaps = (scheduled[scheduled.size - 1] - scheduled[0]) >= shift.abs()
    is_plain = shift == 0 or (scheduled[0], first) == (1, 0) or (shift % 10 == 0 and not overlaps)
    all = scheduled.map(number => (number, number + shift))
    result = chillers(scheduled, installed, layout, 0)
    expect (first, paired(result, scheduled, installed)) == (first, if is_plain { all } else { [] })

    // The rest are in doubt, with their own names among the candidates, until one is confirmed.
    for leftover in unpaired(result) {
      expect (first, leftover.reason, leftover.names.has(leftover.point))
        == (first, :numbering, true)
    }

    expect paired(chillers(scheduled, installed, layout, 1), scheduled, installed) == all
  }
}

// Returns the numbers that these bits choose.
fn chosen(bits: Int) -> List<Int> {
  numbers = [0, 1, 2, 3, 4, 11, 12]
  List.filled_by(numbers.size, at => at).filter(at => (bits >> at) % 2 == 1).map(at => numbers[at])
}

test "whatever machines each list has, no other shift is made unasked" {
  set_time_limit(120s)
  layout = each(layouts)
  for bits in 0..128 * 128 {
    scheduled = chosen(bits / 128)
    installed = chosen(bits % 128)
    wrong = paired(chillers(scheduled, installed, layout, 0), scheduled, installed)
      .filter(((from, to)) => (to - from) % 10 != 0 and (to != from - 1 or installed[0] != 0))
    expect (scheduled, installed, wrong) == (scheduled, installed, [])
  }
}
