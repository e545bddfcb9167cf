import ./lists
import ./matching

const schedule: Str = embed "../example/schedule.csv"
const controller: Str = embed "../example/controller.csv"
const confirmed: Str = embed "../example/confirmed.csv"
const expected: Str = embed "../example/report.txt"

test "the example plant gives the report that's kept beside it" {
  plant = Plant {
    schedule: lists.read_schedule(schedule),
    controller: lists.read_controller(controller),
  }

  var settled = Ledger(plant, lists.read_confirmed(confirmed, plant).map(each => each.link))
  parsed = matching.settle_all(edit settled)
  expect as_text(settled, leftovers.find(settled, parsed)) == expected
}
