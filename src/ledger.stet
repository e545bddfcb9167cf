// The record of what has been settled. Only this module can change it, so its claims hold whatever
// the search does.
import unicode
import ./glossary { Glossary, Lesson }
import ./points { Link, Plant }
import ./units { Quantity }

pub type Basis =
  | confirmed
  | tagged  // the name is the point's tag on the drawings, so nothing is learned from it
  | deduced(round: Int)
  | spelled(guesses: List<Lesson>)  // chosen for how it's spelled, so nothing is learned from it

pub data Pair {
  link: Link,
  basis: Basis = :confirmed,
  lessons_known: Size = 0,     // how many entries the glossary had when this was settled
  pairs_known: Size = 0,       // how many pairs there were when it was weighed against its rivals
  relies_on: List<Size> = [],  // the entries that were used to read it
}

// `cites` holds positions in `Ledger.pairs`. It's empty just if the entry was given.
pub data Entry {
  lesson: Lesson,
  cites: List<Size>,
  is_absent: Bool = false,  // it was given, and no name has its letters
}

pub type Ledger {
  pub readonly plant: Plant,
  pub readonly confirmed: List<Link>,
  pub readonly pairs: List<Pair>,
  pub readonly entries: List<Entry>,
}
  claim every pair in @pairs {
    @plant.has(pair.link) and @plant.fit(pair.link) != :incompatible
  }
  // A pair that the engineer rejected is never made.
  claim every pair in @pairs { not @plant.rejected.has(pair.link) }
  // Only the engineer may pair points that might not fit.
  claim every i in @confirmed.size..@pairs.size { @plant.fit(@pairs[i].link) == :compatible }
  // No name is used twice, and no point gets two names.
  claim every i in 0..@pairs.size {
    every j in 0..i { are_apart(@pairs[i].link, @pairs[j].link) }
  }
  // The confirmed pairs come first, as they were given.
  claim @confirmed.size <= @pairs.size and every i in 0..@confirmed.size {
    @pairs[i].link == @confirmed[i] and @pairs[i].basis == :confirmed
  }
  // The glossary opens with what the engineer gave, in order, and that cites nothing.
  claim @plant.given.size <= @entries.size and every i in 0..@plant.given.size {
    @entries[i].lesson == @plant.given.key_at(i) and @entries[i].cites.is_empty()
  }
  // Each other lesson cites pairs that were settled before it was in the glossary, under any
  // number.
  claim every pair in @pairs {
    pair.lessons_known <= @entries.size
      and every used in pair.relies_on { used < pair.lessons_known }
  }
  claim every i in @plant.given.size..@entries.size { is_independent(@entries[i], i, @pairs) }
  claim every i in 0..@entries.size {
    every j in 0..i { @entries[i].lesson != @entries[j].lesson }
  }

spec fn is_independent(entry: Entry, position: Int, pairs: [Pair]) -> Bool {
  entry.cites.size > 0 and every cite in entry.cites {
    cite < pairs.size
      and pairs[cite].lessons_known <= position
      and pairs[cite].basis is not :tagged | :spelled(_)
  }
}

pub spec fn is_known(lesson: Lesson, entries: [Entry]) -> Bool {
  any entry in entries { entry.lesson == lesson }
}

spec fn are_apart(a: Link, b: Link) -> Bool { a.point != b.point and a.name != b.name }

pub proof fn measurements_never_meet_commands(ledger: Ledger, pair: Pair) {
  require ledger.pairs.has(pair)

  spec scheduled = ledger.plant.schedule[pair.link.point].kind
  spec installed = ledger.plant.controller[pair.link.name].kind
  claim not (scheduled == :measurement and installed == :command)
  claim not (scheduled == :command and installed == :measurement)
}

// The only exceptions are the uncertain cases that the engineer confirms.
pub proof fn quantities_never_differ(ledger: Ledger, at: Size, a: Quantity, b: Quantity) {
  require at < ledger.pairs.size
  require ledger.plant.schedule[ledger.pairs[at].link.point].unit == :known(a)
  require ledger.plant.controller[ledger.pairs[at].link.name].unit == :known(b)
  claim a == b or (at < ledger.confirmed.size and units.are_uncertain(a, b))
}

pub proof fn no_lesson_vouches_for_itself(ledger: Ledger, entry: Entry) {
  require ledger.entries.has(entry)
  claim every cite in entry.cites {
    every used in ledger.pairs[cite].relies_on { ledger.entries[used].lesson != entry.lesson }
  }
}

// Why the confirmed pair at position `at` can't stand.
pub type Refusal = incompatible(at: Size) | overlaps(at: Size, earlier: Size)

pub spec fn can_stand(plant: Plant, confirmed: [Link]) -> Bool {
  every i in 0..confirmed.size {
    plant.has(confirmed[i])
      and plant.fit(confirmed[i]) != :incompatible
      and every j in 0..i { are_apart(confirmed[i], confirmed[j]) }
  }
}

// Says whether a meaning's letters are in none of these names, whose case has been folded.
fn is_absent(meaning: Lesson, folded_names: [Text]) -> Bool {
  :abbreviation(letters, _) = meaning else return false
  folded = unicode.fold_simple(letters)
  not folded_names.any(name => name.contains(folded))
}

fn given_entries(plant: Plant) -> List<Entry> {
  claim result.size == plant.given.size and every at in 0..result.size {
    result[at].lesson == plant.given.key_at(at) and result[at].cites.is_empty()
  }

  // The letters were put in lower case, which for İ isn't what folding does.
  listed = plant.controller.map(name => unicode.fold_simple(unicode.lower_simple(name.id)))
  plant.given.keys()
    .map(lesson => Entry { lesson, cites: [], is_absent: is_absent(lesson, listed) })
}

pub fn Ledger.new(plant: Plant, confirmed: [Link]) -> Ledger {
  proved require every link in confirmed { not plant.rejected.has(link) }
  claim succeeds == can_stand(plant, confirmed)
  claim if succeeds { result.plant == plant and result.confirmed == confirmed }

  for at, link in confirmed {
    if plant.fit(link) == :incompatible { fail Refusal.incompatible(at) }
    overlap =
      confirmed[..at].find_where(other => other.point == link.point or other.name == link.name)
    if overlap is some(earlier) { fail Refusal.overlaps(at, earlier) }
  }

  Ledger {
    plant,
    confirmed: copy confirmed,
    pairs: confirmed.map(link => Pair { link }),
    entries: given_entries(plant),
  }
}

pub fn Ledger.settle(
  edit self,
  link: Link,
  take basis: Basis,
  take relies_on: List<Size>,
  pairs_known: Size,
) {
  proved require @plant.has(link) and @plant.fit(link) == :compatible
  proved require not @plant.rejected.has(link)
  proved require @is_point_open(link.point) and @is_name_open(link.name)
  require relies_on.all(used => used < @entries.size)
  claim @plant == old @plant and @confirmed == old @confirmed and @entries == old @entries
  claim @pairs
    == old @pairs + [Pair { link, basis, lessons_known: @entries.size, pairs_known, relies_on }]

  @pairs.push(Pair { link, basis, lessons_known: @entries.size, pairs_known, relies_on })
}

// A lesson that's already known keeps its first citations, since later pairs may have relied on it.
// One that was given stays so.
pub fn Ledger.learn(edit self, take lesson: Lesson, take cites: List<Size>) {
  proved require cites.size > 0
    and cites.all(cite => cite < @pairs.size and @pairs[cite].basis is not :tagged | :spelled(_))
  claim @plant == old @plant and @confirmed == old @confirmed and @pairs == old @pairs
  claim (old @entries).is_prefix_of(@entries) and is_known(lesson, @entries)

  if @entries.any(entry => entry.lesson == lesson) { return }
  @entries.push(Entry { lesson, cites })
}

pub fn glossary_of(entries: [Entry]) -> Glossary {
  claim result.lessons == entries.map(entry => entry.lesson)

  Glossary.noting_absent(entries.map(entry => entry.lesson), at => entries[at].is_absent)
}

pub fn Ledger.glossary(self) -> Glossary { glossary_of(@entries) }

pub fn Ledger.is_point_open(self, point: Size) -> Bool {
  @pairs.all(pair => pair.link.point != point)
}

pub fn Ledger.is_name_open(self, name: Size) -> Bool { @pairs.all(pair => pair.link.name != name) }

pub fn Ledger.open_points(self) -> List<Size> {
  claim every point in 0..@plant.schedule.size { result.has(point) == @is_point_open(point) }
  claim result.size + @pairs.size == @plant.schedule.size by {
    count_untaken(@pairs.map(pair => pair.link.point), @plant.schedule.size)
  }

  var open = List<Size>()
  for point in 0..@plant.schedule.size {
    invariant open.size == untaken(@pairs.map(pair => pair.link.point), point)

    if @is_point_open(point) { open.push(point) }
  }

  open
}

pub fn Ledger.open_names(self) -> List<Size> {
  claim every name in 0..@plant.controller.size { result.has(name) == @is_name_open(name) }
  claim result.size + @pairs.size == @plant.controller.size by {
    count_untaken(@pairs.map(pair => pair.link.name), @plant.controller.size)
  }

  var open = List<Size>()
  for name in 0..@plant.controller.size {
    invariant open.size == untaken(@pairs.map(pair => pair.link.name), name)

    if @is_name_open(name) { open.push(name) }
  }

  open
}

// Counts the rows below `end` that aren't taken.
spec fn untaken(taken: [Size], end: Int) -> Int {
  if end <= 0 { return 0 }
  untaken(taken, end - 1) + if any row in taken { row == end - 1 } { 0 } else { 1 }
}

proof fn count_untaken(taken: [Size], end: Int) {
  require end >= 0 and every i in 0..taken.size {
    taken[i] < end and every j in 0..i { taken[i] != taken[j] }
  }

  claim untaken(taken, end) + taken.size == end
  decreases taken.size

  if taken.last() is some(row) {
    count_untaken(taken[..taken.size - 1], end)
    take_one(taken[..taken.size - 1], row, end)
  }
}

proof fn take_one(taken: [Size], row: Size, end: Int) {
  require not taken.has(row)
  claim untaken(taken + [row], end) == untaken(taken, end) - if row < end { 1 } else { 0 }
}
