// Works out whose number is whose, where two in a name follow the same letters, as in C1_C2. The
// letters can't tell, and the description's word order is no guide.
import ./descriptions { Description }
import ./glossary { Glossary, Lesson }
import ./names { Name }
import ./reading { Reading }
import ./series { Series, Verdict }

// `numerals` has positions in the description, and `runs` all of the name's numbers after `stem`.
pub data Group { stem: Text, numerals: List<Size>, runs: List<Size> }

// Returns a number's stem, without a function that runs into it, as AMPS does in AMPSC1.
fn machine_stem(run: Size, description: Description, name: Name, reading: Reading) -> Str {
  from name

  if name.stem(run).is_empty() { return "" }
  stem = name.runs[run - 1]
  var start = stem.start
  for piece in reading.pieces {
    if piece.start == start and piece.words.all(word => not description.is_in_family(word)) {
      start = piece.end
    }
  }

  if start < stem.end { name.spaced[start..stem.end] } else { name.stem(run) }
}

// Returns each set of numerals whose partners follow the same letters.
pub fn groups(
  description: Description,
  name: Name,
  reading: Reading,
  partners: [Size?],
) -> List<Group> {
  var found = List<Group>()
  if partners.size < 2 { return found }
  for at, run in name.runs {
    if run.number is none { continue }
    stem = machine_stem(at, description, name, reading)
    if stem.is_empty() { continue }
    if found.all(group => group.stem != stem) { found.push(Group { stem, numerals: [], runs: [] }) }
    edit group = found.first_where(each => each.stem == stem) else panic("it was added")
    group.runs.push(at)
    if partners.find(at) is some(numeral) { group.numerals.push(numeral) }
  }

  for edit group in found { group.numerals.sort() }
  found.filter(group => group.numerals.size > 1)
}

fn Group.scheduled(self, description: Description) -> List<Int> {
  @numerals.map(at => description.numerals[at].value)
}

fn Group.installed(self, name: Name) -> List<Int> { @runs.map(run => name.number(run)) }

fn families(numerals: [Size], description: Description) -> List<Text> {
  numerals.map(at => description.numerals[at].family)
}

// Says whether each numeral has the same counterpart in any order, as in C1_C1.
fn Group.has_one_number(self, name: Name) -> Bool { Set.of(@installed(name)).size == 1 }

// Says whether neither side has numbers that differ, so that no order is needed.
pub fn Group.is_symmetric(self, description: Description, name: Name) -> Bool {
  @has_one_number(name) and Set.of(@scheduled(description)).size == 1
}

// Returns the numerals in the name's order, if its numbers differ and are the schedule's own.
fn Group.own_order(self, description: Description, name: Name) -> List<Size>? {
  scheduled = @scheduled(description)
  installed = @installed(name)
  if Set.of(installed).size < installed.size or scheduled.sorted() != installed.sorted() {
    return none
  }

  @numerals.sorted_by(at => installed.find(description.numerals[at].value) else panic("it's there"))
}

// Returns the lesson that gives the order, and the numerals in that order. Confirmed pairs that
// disagree show none.
fn Group.known_order(self, description: Description, glossary: Glossary) -> (Size, List<Size>)? {
  if @runs.size != @numerals.size { return none }
  own = families(@numerals, description).sorted()
  var found: (Size, List<Size>)? = none
  for lesson in glossary.after_stem(@stem) {
    :order(_, ordered) = glossary.lessons[lesson] else continue
    if ordered.sorted() != own { continue }
    if found is not none { return none }
    numerals = @numerals.sorted_by(
      at => ordered.find(description.numerals[at].family) else panic("it's there")
    )
    found = (lesson, numerals)
  }

  found
}

// Returns the order that a confirmed pair shows. Two machines of one family have none to carry
// over.
pub fn Group.shown_order(self, description: Description, name: Name) -> Lesson? {
  ordered = families(try @own_order(description, name), description)
  if Set.of(ordered).size < ordered.size { return none }
  :order(@stem, ordered)
}

// Returns all that a confirmed pair shows, if it doesn't show whose number is whose.
pub fn Group.unplaced(self, description: Description, name: Name) -> Lesson {
  :unplaced(@stem, description.labels_at(@numerals), @installed(name))
}

// Says whether every numeral has a run that it agrees with, and every run that's needed has a
// numeral. With two of each, that's just when they agree in one order or the other.
fn Group.may_agree(self, agrees: fn(Size, Size) -> Bool) -> Bool {
  @numerals.all(at => @runs.any(run => agrees(at, run)))
    and @runs.count(run => @numerals.any(at => agrees(at, run))) >= @numerals.size
}

// Every run of a group follows the letters for a machine, whichever numeral it's tried with.
fn judge(
  series: Series,
  at: Size,
  run: Size,
  description: Description,
  name: Name,
  glossary: Glossary,
) -> Verdict {
  series.verdict(description.numerals[at], name.stem(run), name.number(run), glossary)
}

// Judges the numbers together, by the order that suits them best.
fn Group.in_any_order(self, verdict_of: fn(Size, Size) -> Verdict) -> Verdict {
  var verdicts = Map<(Size, Size), Verdict>()
  for at in @numerals {
    for run in @runs { verdicts[(at, run)] = verdict_of(at, run) }
  }

  if @may_agree((at, run) => verdicts[(at, run)] is :learned(_) | :lined_up | :equal) {
    :unordered
  } else if @may_agree((at, run) => verdicts[(at, run)] is not :unequal | :contradicted) {
    :unknown
  } else if @may_agree((at, run) => verdicts[(at, run)] != :contradicted) {
    :unequal
  } else {
    :contradicted
  }
}

// What's known of a group's numbers, with a verdict for each of its `numerals`. `lesson` is the one
// that gave their order, and `is_placed` says whether it's known whose number is whose.
pub data Order {
  numerals: List<Size>,
  verdicts: List<Verdict>,
  lesson: Size? = none,
  is_placed: Bool = true,
}

pub fn Order.verdict(self, at: Size) -> Verdict {
  @verdicts[@numerals.find(at) else panic("the numeral is in the group")]
}

// Gives these numerals the group's runs, from the left.
fn Group.give_runs(self, numerals: [Size], edit partners: List<Size?>) {
  for place, at in numerals { partners[at] = @runs[place] }
}

// Judges the group's numbers. Their partners were taken in the words' order, and are put in the
// right one if it's known.
pub fn Group.arrange(
  self,
  edit partners: List<Size?>,
  series: Series,
  description: Description,
  name: Name,
  glossary: Glossary,
) -> Order {
  if @known_order(description, glossary) is some((lesson, numerals)) {
    @give_runs(numerals, edit partners)
    verdicts = List.filled_by(
      numerals.size,
      place => judge(series, numerals[place], @runs[place], description, name, glossary),
    )
    return Order { numerals, verdicts, lesson }
  }

  // The numbers alone may still say whose is whose, which matters if the pair is confirmed.
  own = @own_order(description, name)
  if own is some(numerals) { @give_runs(numerals, edit partners) }
  verdict = @in_any_order((at, run) => judge(series, at, run, description, name, glossary))
  Order {
    numerals: @numerals,
    verdicts: List.filled(@numerals.size, verdict),
    is_placed: own is not none or @has_one_number(name),
  }
}
