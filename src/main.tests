// Runs the real main on a simulated machine. The tests here are on the command line, the files and
// the report. Those in command/ use the same helpers to show how plants are matched.
import csv
import server/scenarios { CommandResult, run_command, start_command, write_file }
import ./sites

// What the engineer supplies. Each file is given without its headings.
pub data Files { schedule: Text, controller: Text, confirmed: Text? = none, facts: Text? = none }

// Runs the scene on a machine that has these files, as s, c, k and f.
fn Files.with_tool(self, scene: fn()) {
  scenarios.run(main, autostart: false, () => {
    write_file("s", "id,description,kind,units\n{@schedule}\n")
    write_file("c", "name,kind,units\n{@controller}\n")
    if @confirmed is some(rows) { write_file("k", "id,name\n{rows}\n") }
    if @facts is some(rows) { write_file("f", "fact,controller,value\n{rows}\n") }
    scene()
  })
}

// Runs the command on all of these files.
pub fn Files.run(self, options: Str = "") -> CommandResult {
  known = if @facts is none { "" } else { "--known f" }
  confirmed = if @confirmed is none { "" } else { "k" }
  var result = CommandResult {}
  @with_tool(() => { result = run_command("{options} {known} s c {confirmed}") })
  result
}

table expected_headings(section: Section) -> Str {
  :pairs    => "id,description,name,basis,relies_on,guesses"
  :glossary => "entry,controller,schedule,learned_from"
  :doubts   => "id,description,candidates,why"
  :missing  => "id,description,kind,units,not_ruled_out"
  :unused   => "name,kind,units"
}

// Returns the rows that `--csv` prints, and checks all else about the run.
pub fn Files.rows(self, section: Section) -> Text {
  result = @run("--csv {section.name}")
  headings = "{expected_headings(section)}\n"
  rows = result.stdout.trim_prefix(headings).trim_end()
  expect result
    == CommandResult { stdout: if rows.is_empty() { headings } else { "{headings}{rows}\n" } }
  rows
}

pub fn refused(message: Str) -> CommandResult {
  CommandResult { exit_code: 1, stderr: "sensormatch: {message}\n" }
}

pub const spec_example = Files {
  schedule: """
    T1,Supply temperature sensor on chiller one,sensor,°F
    T2,Supply temperature sensor on chiller two,sensor,°F
    T3,Supply temperature sensor on chiller three,sensor,°F
    F3,Flow on chiller three,sensor,gpm
    """,
  controller: """
    B1CH01SWT,AI,degF
    B1CH02SWT,AI,degF
    B1CH03SWT,AO,degF
    B1CH03OP,AI,psi
    """,
  confirmed: "T2,B1CH02SWT",
}

fn run_confirming(rows: Text) -> CommandResult { Files { ..spec_example, confirmed: rows }.run() }

test "the spec's example" with scenarios {
  expect spec_example.run().stdout == """
    Pairs: 2
    id  description                               name       basis      relies_on      guesses
    T1  Supply temperature sensor on chiller one  B1CH01SWT  round 1    1 2 3 4 5 6 7
    T2  Supply temperature sensor on chiller two  B1CH02SWT  confirmed

    Glossary: 7
    entry  controller   schedule     learned_from
    1      CH           chiller      B1CH02SWT
    2      S            supply       B1CH02SWT
    3      W            water        B1CH02SWT
    4      T            temperature  B1CH02SWT
    5      n            chiller n    B1CH02SWT
    6      the 1 of B1  (nothing)    B1CH02SWT
    7      B            (nothing)    B1CH02SWT

    In doubt: 1
    id  description                                 candidates  why
    T3  Supply temperature sensor on chiller three  B1CH03SWT   the name reads well, but its kind or units are wrong

    Seemingly never installed: 1
    id  description            kind         units  not_ruled_out
    F3  Flow on chiller three  measurement  gpm

    Unused controller names: 2
    name       kind         units
    B1CH03SWT  command      degF
    B1CH03OP   measurement  psi

    """
}

test "a confirmed pair that would break a rule stops the run" with scenarios {
  expect run_confirming("T3,B1CH03SWT")
    == refused(`k: line 2: "T3" (measurement, °F) can't be paired with "B1CH03SWT" (command, degF)`)
  expect run_confirming("T3,B1CH03OP") == refused(
    `k: line 2: "T3" (measurement, °F) can't be paired with "B1CH03OP" (measurement, psi)`
  )
  expect run_confirming("T1,B1CH01SWT\nT2,B1CH01SWT")
    == refused(`k: line 3: "B1CH01SWT" is already paired on line 2`)
  expect run_confirming("T1,B1CH01SWT\nT1,B1CH02SWT")
    == refused(`k: line 3: "T1" is already paired on line 2`)
}

test "a refusal names the line of the confirmed pair that's at fault" with scenarios {
  files = Files {
    schedule: """
      TT-1,Chiller 1 supply temperature,sensor,°F
      TT-2,Chiller 2 supply temperature,sensor,°F
      """,
    controller: "CH1_SWT,AI,degF\nCH2_SWT,AO,degF",
    confirmed: "TT-1,CH1_SWT\nTT-2,CH2_SWT",
  }

  expect files.run()
    == refused(`k: line 3: "TT-2" (measurement, °F) can't be paired with "CH2_SWT" (command, degF)`)
}

test "the lists may be separated by semicolons, and be in different units of one quantity"
    with scenarios {
  spec_example.with_tool(() => {
    write_file(
      "s",
      """
        id;description;kind;units
        TT-1;Supply temperature, chiller 1;sensor;°C
        TT-2;Supply temperature, chiller 2;sensor;°C
        """,
    )
    write_file("c", "name;kind;units\nCH1_SWT;AI;degF\nCH2_SWT;AI;degF\nCH2_SWT_SP;AO;degF\n")
    write_file("k", "id,name\nTT-1,CH1_SWT\n")
    expect run_command("--csv unused s c k")
      == CommandResult { stdout: "name,kind,units\nCH2_SWT_SP,command,degF\n" }
  })
}

test "the file of facts has to be there, and have its headings" with scenarios {
  spec_example.with_tool(() => {
    expect run_command("--known x s c").exit_code == 2
    expect run_command("--known s s c") == refused(`s: line 1: there's no column called "fact"`)
  })
}

test "a table can be printed as CSV" with scenarios {
  expect spec_example.rows(:missing) == "F3,Flow on chiller three,measurement,gpm,"
  expect spec_example.run("--csv other").exit_code == 2
}

test "the pairs can be fed back as confirmed, even if a name looks like a formula" with scenarios {
  files = Files { ..spec_example, controller: "=CH1ST,AI,F\n=CH2ST,AI,F", confirmed: "T1,=CH1ST" }
  files.with_tool(() => {
    pairs = run_command("--csv pairs s c k").stdout
    expect pairs.count("'=CH") == 2
    write_file("k", pairs)
    expect run_command("--csv pairs s c k").stdout.count("confirmed") == 2
  })
}

test "each exit code" with scenarios {
  spec_example.with_tool(() => {
    expect run_command("s c").exit_code == 0
    expect run_command("c s") == refused(`c: line 1: there's no column called "id"`)
    expect run_command("s x")
      == CommandResult { exit_code: 2, stderr: "sensormatch: \"x\": no such file or folder\n" }
    expect run_command("s").exit_code == 2
    expect run_command("--help").stdout.contains("usage")
  })
}

test "a reader that goes away ends the tool with 141" with scenarios {
  spec_example.with_tool(() => {
    process = start_command("s c")
    process.close_output()
    expect process.wait_for_exit(1m) == 141
  })
}

fn write_csv(file: Str, rows: [List<Text>]) {
  var writer = csv.Writer.for_programs(',')
  for row in rows { writer.write_row(row) }
  write_file(file, writer.take_text())
}

// Returns a table's rows without its headings, and checks that the text has the same ids and names.
fn printed_rows(section: Section, text: Str) -> List<List<Text>> {
  table_rows = csv.rows(run_command("--csv {section.name} s c k").stdout, ',')[1..]
    .map(row => row.map(cell => copy csv.unescape_formula(cell)))
  lines = text.split_text("\n\n").list()[Int(section)].lines()
  expect lines[0] == "{section.title}: {table_rows.size}"
  expect lines.size == if table_rows.is_empty() { 1 } else { table_rows.size + 2 }
  for at, row in table_rows {
    cells =
      lines[at + 2].split_text("  ").map(cell => cell.trim()).filter(cell => not cell.is_empty())
    expect cells[0] == row[0]
    if section == :pairs { expect cells[2] == row[2] }
  }

  table_rows
}

type Mark = Int where 0 <= it < 7

// Characters that CSV or a spreadsheet treats specially. They don't change how a name is read.
const marks: List<Str> = ["", "=", "-", "\"", ",", ";", "@"]

test "the printed report has every point and every name once, and keeps the rules on pairs" (
  seed: u32,
  mark: Mark,
  is_all_confirmed: Bool,
) with scenarios {
  set_time_limit(120s)
  site = sites.made_up(seed, if is_all_confirmed { 4 } else { 1 }, sites.by_alike_initials)
  ids = site.plant.schedule.map(point => marks[mark] + point.id)
  names = site.plant.controller.map(name => marks[mark] + name.id)
  confirmed = site.confirmed.map(link => (ids[link.point], names[link.name]))
  var points = List<List<Text>>(), installed = List<List<Text>>()
  for at, point in site.plant.schedule {
    points.push([ids[at], "{point.text}\n", point.kind.name, point.unit_text])
  }

  // Some names are given the wrong kind or the wrong units.
  for at, name in site.plant.controller {
    var row: List<Text> = [names[at], name.kind.name, name.unit_text]
    if at % 9 < 2 and site.confirmed.all(link => link.name != at) {
      if at % 9 == 0 {
        row[1] = if name.kind == :command { "AI" } else { "AO" }
      } else {
        row[2] = "kWh"
      }
    }

    installed.push(row)
  }

  spec_example.with_tool(() => {
    write_csv("s", [["id", "description", "kind", "units"]] + points)
    write_csv("c", [["name", "kind", "units"]] + installed)
    write_csv("k", [["id", "name"]] + confirmed.map(((id, name)) => [id, name]))
    text = run_command("s c k").stdout
    pairs = printed_rows(:pairs, text)
    unpaired = printed_rows(:doubts, text) + printed_rows(:missing, text)
    unused = printed_rows(:unused, text)
    expect (pairs + unpaired).map(row => row[0]).sorted() == ids.sorted()
    expect (pairs.map(row => row[2]) + unused.map(row => row[0])).sorted() == names.sorted()
    expect pairs.filter(row => row[3] == "confirmed").map(row => (row[0], row[2])) == confirmed
    for row in pairs {
      point = points.first_where(each => each[0] == row[0]) else panic("it's scheduled")
      expect installed.has([row[2], point[2], point[3]])
    }
  })
}
