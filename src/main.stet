// sensormatch [--csv TABLE] [--known FILE] SCHEDULE CONTROLLER [CONFIRMED]
import cli
import io
import system
import ./ledger { Ledger, Refusal }
import ./leftovers
import ./lists { Confirmation, Mistake }
import ./matching
import ./points { Plant, Point }
import ./report { Section }

// Pairs a controller's sensor names with the equipment schedule. Each file is CSV with a header.
data Options {
  schedule: cli.File,    // columns: id, description, kind, units
  controller: cli.File,  // columns: name, kind, units
  confirmed: cli.File?,  // columns: id, name
  known: cli.File?,      // what you already know, with the columns fact, controller, value
  csv: Section?,         // print just this table, in full, as CSV
}

Options is cli.Cli {
  schedule as "SCHEDULE",
  controller as "CONTROLLER",
  confirmed as "CONFIRMED",
  known as "--known FILE",
  csv as "--csv TABLE"
}

// Each case holds the message for the user.
type Failure = bad_list(Text) | read_failed(Text) | write_failed(Text)

fn read_list<T: Owned>(file: cli.File, parse: fn(Str) -> T fails Mistake) -> T {
  bytes = io.read(file.path()) catch e { fail Failure.read_failed("{e}") }
  parse(lists.decode(bytes)) catch mistake {
    fail Failure.bad_list("{file.text()}: line {mistake.line}: {mistake.message}")
  }
}

fn describe(point: Point) -> Text {
  unit = if point.unit_text.is_empty() { "no units" } else { point.unit_text }
  "\"{point.id}\" ({point.kind.name}, {unit})"
}

fn explain(refusal: Refusal, plant: Plant, confirmed: [Confirmation]) -> Mistake {
  match refusal {
    :incompatible(at) => {
      point = describe(plant.schedule[confirmed[at].link.point])
      name = describe(plant.controller[confirmed[at].link.name])
      Mistake { line: confirmed[at].line, message: "{point} can't be paired with {name}" }
    }
    :overlaps(at, earlier) => {
      link = confirmed[at].link
      id = if link.name == confirmed[earlier].link.name {
        plant.controller[link.name].id
      } else {
        plant.schedule[link.point].id
      }

      Mistake {
        line: confirmed[at].line,
        message: "\"{id}\" is already paired on line {confirmed[earlier].line}",
      }
    }
  }
}

fn confirm(plant: Plant, text: Str) -> Ledger {
  proved require plant.rejected.is_empty()

  confirmed = lists.read_confirmed(text, plant)
  Ledger(plant, confirmed.map(each => each.link)) catch refusal {
    fail explain(refusal, plant, confirmed)
  }
}

fn read_lists(options: Options) -> Ledger {
  plant = Plant {
    schedule: read_list(options.schedule, lists.read_schedule),
    controller: read_list(options.controller, lists.read_controller),
  }

  if options.confirmed is some(file) { return read_list(file, text => confirm(plant, text)) }
  Ledger(plant, []) catch _ { panic("there's no pair to refuse") }
}

fn read_inputs(options: Options) -> Ledger {
  listed = read_lists(options)
  file = options.known else return listed
  read_list(file, text => lists.read_known(text, listed.plant, listed.confirmed)).apply(listed)
}

fn run(options: Options) {
  var settled = read_inputs(options)
  parsed = matching.settle_all(edit settled)
  unpaired = leftovers.find(settled, parsed)
  output = if options.csv is some(section) {
    report.as_csv(section, settled, unpaired)
  } else {
    report.as_text(settled, unpaired)
  }

  io.with_stdout(printer => printer(output)) catch e {
    fail Failure.write_failed("the output is incomplete: {e.text()}")
  }
}

// Prints the message on standard error, with any control characters escaped, and returns the code.
fn report_error(exit_code: u8, message: Str) -> u8 {
  io.report(exit_code, "sensormatch: {system.unquoted_line(message)}")
}

fn main() -> u8 {
  options = cli.read<Options>("sensormatch") catch e { return cli.report(e) }
  run(options) catch failure {
    return match failure {
      :bad_list(message) => report_error(1, message)
      :read_failed(message) => report_error(2, message)
      :write_failed(message) => report_error(3, message)
    }
  }

  0
}
