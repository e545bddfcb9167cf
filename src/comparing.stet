// Compares a schedule point with a controller name, in both letters and numbers.
import ./descriptions { Description }
import ./families { Families }
import ./glossary { Glossary, Lesson }
import ./ledger { Ledger }
import ./names { Name }
import ./numbering { Numbers }
import ./partnering
import ./pieces
import ./points { Link }
import ./reading { Mode, Reading }
import ./series { Series, Verdict }
import ./sides { Sides }
import ./tags
import ./units { Unit }
import ./wordings { Wordings }

// Both lists, taken apart once for all comparisons.
pub type Parsed {
  pub readonly descriptions: List<Description>,
  pub readonly names: List<Name>,
  pub readonly tag_links: Set<Link>,  // those whose name is the point's tag on the drawings
  pub readonly series: Series,
  point_units: List<Unit>,
  name_units: List<Unit>,
  untagged: List<Name>,  // the names that weren't paired by their tags
  families: Families,
  wordings: Wordings,
}

// A name that's paired by its tag shows none of the installer's habits, so it's left out of all
// that is gathered from the controller's list, and can't be compared.
pub fn Parsed.new(ledger: Ledger) -> Parsed {
  claim result.tag_links == tags.find(ledger.plant)

  plant = ledger.plant
  schedule = plant.schedule.map(point => descriptions.parse(point.text))
  given_letters = Set.of(plant.given.filter_map(lesson => {
    :abbreviation(letters, _) = lesson else return none
    copy letters
  }))

  controller = plant.controller.map(point => names.cut(point.text, given_letters))
  tagged = Set.of(ledger.pairs.filter(pair => pair.basis == :tagged).map(pair => pair.link.name))
  var untagged = List<Name>()
  for at, name in controller {
    if not tagged.has(at) { untagged.push(name) }
  }

  Parsed {
    series: Series(schedule, untagged),
    families: Families(schedule, untagged),
    untagged,
    wordings: Wordings(plant, schedule),
    descriptions: schedule,
    names: controller,
    tag_links: tags.find(plant),
    point_units: plant.schedule.map(point => point.unit),
    name_units: plant.controller.map(name => name.unit),
  }
}

pub data Comparison {
  description: read Description,
  name: read Name,
  reading: Reading,
  numbers: Numbers,
  sides: List<Sides> = [],  // one for each machine that the name gives before the function
}

// Compares the numbers, once the letters have been read.
pub fn Parsed.compare_as_read(
  self,
  description: Description,
  name: Name,
  take cut: Reading,
  glossary: Glossary,
  take found: List<Sides> = [],
  is_confirmed: Bool = false,
) -> Comparison {
  from description, name
  claim result.reading == cut

  partners = partnering.find(@series, description, name, cut, glossary, found, is_confirmed)
  numbers = numbering.compare(@series, description, name, cut, glossary, partners)
  Comparison { description, name, reading: cut, numbers, sides: found }
}

pub fn Parsed.compare(self, link: Link, glossary: Glossary, mode: Mode) -> Comparison {
  from self
  claim if mode == :by_glossary {
    every piece in result.reading.pieces {
      pieces.is_known(piece, @descriptions[link.point], @names[link.name], glossary)
    }
  }

  description = @descriptions[link.point]
  name = @names[link.name]
  cut = reading.read_as(description, name, glossary, mode)
  plain = @compare_as_read(description, name, cut, glossary)

  // Finding the sides takes guesses and time, so it's left to the readings that can settle a pair.
  if mode != :by_spelling or not plain.reading.is_complete() { return plain }
  @keep_to_sides(plain, glossary, mode)
}

// Spells the name again, with each machine's letters kept apart from the function's.
pub fn Parsed.keep_to_sides(
  self,
  take plain: Comparison,
  glossary: Glossary,
  mode: Mode,
  is_confirmed: Bool = false,
) -> Comparison {
  from plain

  description = plain.description
  name = plain.name
  found = sides.find(description, name, plain.reading, plain.numbers, @series, glossary)
  if found.is_empty() { return plain }
  cut = reading.read_allowing(
    description,
    name,
    glossary,
    mode,
    piece => found.all(each => each.allows(piece, description)),
  )
  @compare_as_read(description, name, cut, glossary, found, is_confirmed)
}

pub fn Parsed.most_names_begin_with(self, spaced: Str) -> Bool {
  2 * @untagged.count(name => name.spaced.starts_with(spaced)) > @untagged.size
}

pub fn Parsed.rules_out(self, link: Link, glossary: Glossary) -> Bool {
  numbering.rules_out(@series, @descriptions[link.point], @names[link.name], glossary)
}

// Says whether the glossary reads the whole name as words and numbers that the description has,
// whatever else it has.
pub fn Parsed.reads_whole(self, link: Link, glossary: Glossary) -> Bool {
  description = @descriptions[link.point]
  name = @names[link.name]
  var has_number = false
  for at, run in name.runs {
    value = run.number else continue
    if numbering.has_number(@series, description, name, at, glossary) {
      has_number = true
    } else if glossary.extra_number(name.stem(at), value) is none {
      return false
    }
  }

  known = pieces.find(description, name, glossary, :off, _ => true)
  has_word = known.any(piece => piece.words.any(word => word < description.stated_words))
  (has_word or has_number) and reading.can_cover(known, name)
}

// Says whether all of the name's numbers would agree, if the description had these in place of its
// own.
pub fn Parsed.is_numbered_as(
  self,
  comparison: Comparison,
  values: [Int],
  glossary: Glossary,
) -> Bool {
  var other = copy comparison.description
  for at, value in values { other.numerals[at].value = value }
  Comparison { name, reading: cut, .. } = comparison
  partners = partnering.find(@series, other, name, cut, glossary)
  numbers = numbering.compare(@series, other, name, cut, glossary, partners)
  numbers.unread_runs.is_empty()
    and numbers.checks.all(
      check => check.verdict == :unordered or agreement_of(check.verdict) is :likely | :certain
    )
}

// Says whether a machine is guessed from letters that another family has as good a claim to.
pub fn Parsed.borrows_letters(self, comparison: Comparison, glossary: Glossary) -> Bool {
  for at, numeral in comparison.description.numerals {
    run = comparison.numbers.checks[at].partner else continue
    is_guessed = comparison.reading.pieces.any(
      piece => piece.source == :guess and piece.words.any(word => numeral.has_word(word))
    )
    stem = comparison.name.stem(run)
    if is_guessed and @families.has_other_owner(stem, numeral.family, glossary) { return true }
  }

  false
}

// Says whether a word is guessed from units that aren't the point's, as "power" in kW is from TONS.
pub fn Parsed.borrows_units(self, link: Link, comparison: Comparison) -> Bool {
  own = @point_units[link.point]
  units.is_one_thermal(own, @name_units[link.name])
    and comparison.guessed_abbreviations().any(
      guess => guess is :abbreviation(letters, _)
        and units.is_one_thermal(own, units.parse(letters))
    )
}

// Returns the points that the name also spells, if one guess is taken for another word.
pub fn Parsed.other_spellings(self, comparison: Comparison, glossary: Glossary) -> List<Size> {
  var points = List<Size>()
  for piece in comparison.reading.pieces {
    if piece.source != :guess { continue }
    word = piece.words[0]
    for point in @wordings.alike(comparison.description, word) {
      other = @descriptions[point]
      if other.words.has(comparison.description.words[word]) { continue }
      if reading.read_as(other, comparison.name, glossary, :by_spelling).is_complete() {
        points.push(point)
      }
    }
  }

  points
}

pub fn Comparison.guessed_abbreviations(self) -> List<Lesson> {
  claim every guess in result { guess is :abbreviation(_, _) }

  @reading.pieces
    .filter(piece => piece.source == :guess)
    .map(piece => Lesson.abbreviation(@name.spaced[piece.start..piece.end], @words_at(piece.words)))
}

pub fn Comparison.guessed_letters(self) -> Int {
  @reading.pieces.sum(piece => if piece.source == :guess {
    @name.spaced[piece.start..piece.end].char_count()
  } else {
    0
  })
}

// Says whether none of the letters just before this run could be read.
pub fn Comparison.has_unread_stem(self, run: Size) -> Bool {
  run > 0 and @reading.unread_letters.has((@name.runs[run - 1].start, @name.runs[run - 1].end))
}

pub fn Comparison.words_at(self, positions: [Size]) -> List<Text> {
  positions.map(at => @description.words[at])
}

// Says whether every letter and word is accounted for, and every number has a counterpart.
pub fn Comparison.is_fully_read(self) -> Bool {
  @reading.is_complete()
    and @reading.pieces.any(piece => not piece.words.is_empty())
    and @numbers.unread_runs.is_empty()
    and @numbers.checks.all(check => check.verdict != :unpaired)
}

// The cases run from worst to best.
pub type Agreement = ruled_out | unlikely | unknown | likely | certain

table agreement_of(verdict: Verdict) -> Agreement {
  :contradicted                           => :ruled_out
  :unequal                                => :unlikely
  :unknown or :unpaired or :joined        => :unknown
  :in_step or :out_of_step or :unordered  => :unknown
  :equal                                  => :likely
  :learned(_) or :omitted(_) or :lined_up => :certain
}

// Says how well the numbers agree, which is as well as the worst of them does.
pub fn Comparison.agreement(self) -> Agreement {
  @numbers.checks.map(check => agreement_of(check.verdict)).min_by(each => Int(each)) else :certain
}

pub fn Comparison.is_certain(self) -> Bool { @is_fully_read() and @agreement() == :certain }

// Counts the description's words and numbers that the name has. A number that agrees counts for no
// more than one that may, since machines of every family have the same few.
pub fn Comparison.terms_read(self, counts_guesses: Bool) -> Int {
  words = @reading.pieces.sum(piece => {
    if piece.source == :guess and not counts_guesses { return 0 }
    piece.words.count(word => word < @description.stated_words)
  })

  words + @numbers.checks.count(check => check.partner is not none)
}

pub fn Comparison.lessons_used(self) -> List<Size> {
  var used = @reading.omissions + @numbers.extras + @numbers.orders
  for piece in @reading.pieces {
    if piece.source is :lesson(lesson) { used.push(lesson) }
  }

  for check in @numbers.checks {
    if check.verdict is :learned(lesson) | :omitted(lesson) { used.push(lesson) }
  }

  used
}
