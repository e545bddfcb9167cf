import ./lists
import ./matching

const schedule: Str = embed "../example/schedule.csv"
const controller: Str = embed "../example/controller.csv"
const confirmed: Str = embed "../example/confirmed.csv"
const expected: Str = embed "../example/report.txt"

fn report_on(schedule_text: Str, controller_text: Str, confirmed_text: Str) -> Text {
  plant = Plant {
    schedule: lists.read_schedule(schedule_text),
    controller: lists.read_controller(controller_text),
  }

  var settled = Ledger(plant, lists.read_confirmed(confirmed_text, plant).map(each => each.link))
  parsed = matching.settle_all(edit settled)
  as_text(settled, leftovers.find(settled, parsed))
}

test "the example plant gives the report that's kept beside it" {
  expect report_on(schedule, controller, confirmed) == expected
}

const readme: Str = embed "../README.md"
const renumbered_schedule: Str = embed "../example/renumbered/schedule.csv"
const renumbered_controller: Str = embed "../example/renumbered/controller.csv"

test "the renumbered plant gives the tables that README.md shows, before and after a pair is confirmed" {
  (rows, section) = each(("", Section.doubts), ("FT-3,CH1_FLW\n", Section.pairs))
  report = report_on(renumbered_schedule, renumbered_controller, "id,name\n{rows}")
  lines = report.split_text("\n\n").list()[Int(section)].lines()
  expect lines.size == 6 and readme.contains(lines.map(line => "    {line}\n").join(""))
}
