// Finds where a name gives a machine, its number and then the function, as CHLR1_CW_FLW does. Each
// side of that number is then read only as its own words, however well it spells the other's.
import ./descriptions { Description, Numeral, implied_word }
import ./glossary { Glossary }
import ./instruments
import ./names { Name, Run }
import ./numbering { Numbers }
import ./pieces { Piece }
import ./reading { Reading }
import ./series { Series }

pub data Sides {
  numeral: Numeral,
  number: Size,              // the run that has the machine's number
  stem: Run,                 // the letters just before it
  stem_words: List<Size>,    // the machine's words that no other letters may stand for
  function_runs: List<Run>,  // the runs after the number that spell the point's own words
}

fn is_inside(piece: Piece, run: Run) -> Bool { run.start <= piece.start and piece.end <= run.end }

fn words_in(run: Run, cut: Reading) -> List<Size> {
  cut.pieces.filter(piece => is_inside(piece, run)).flat_map(piece => piece.words)
}

fn Sides.is_function(self, piece: Piece) -> Bool {
  @function_runs.any(run => is_inside(piece, run))
}

// Says whether a piece keeps to its side.
pub fn Sides.allows(self, piece: Piece, description: Description) -> Bool {
  if is_inside(piece, @stem) {
    // Water goes without saying in CHWP for "chilled pump", but no machine's name ends with it.
    return piece.words.all(
      word => @numeral.has_word(word)
        or (word >= description.stated_words and piece.end < @stem.end)
    )
  }

  not piece.words.any(
    word => @stem_words.has(word) or (@is_function(piece) and @numeral.has_word(word))
  )
}

// Says whether letters that spell nothing may be taken for this word. After the number they aren't
// the machine's, unless the function runs into its family, as in "supply temperature chiller 1".
pub fn Sides.may_mean(self, start: Size, word: Size, description: Description) -> Bool {
  start < @stem.end
    or not @numeral.has_word(word)
    or @numeral.end_word - @numeral.first_word == description.stated_words
}

// Says whether the stem has a word of the function that the letters after the number lack, as in
// SWT1_SP and FAN1_STS. `spelled` has the words that those letters spell.
fn Sides.is_function_first(
  self,
  description: Description,
  name: Name,
  plain: Reading,
  spelled: [Size],
) -> Bool {
  letters = name.stem(@number)
  machine = description.words[@numeral.last_word()]
  own = words_in(@stem, plain)
    .filter(word => not @numeral.has_word(word) and description.words[word] != implied_word)

  // CHL is CH-1 sooner than "chilled". P-1 shares its one letter with too many words for that to be
  // enough. And TWR is CT-1 sooner than "temperature, water return".
  looks_like_machine =
    own.size == 1 and letters.starts_with(machine) and (machine.size > 1 or spelled.size > 1)
  if looks_like_machine or (letters.contains("tw") and machine.has('t')) { return false }

  is_instrument = instruments.has_own_number(name, @number, @numeral) != :no
  own.any(word => is_instrument or not spelled.has(word))
}

// Says whether the stem spells nothing, and letters that the function has no use for spell the
// machine.
fn Sides.is_machine_elsewhere(self, description: Description, name: Name, plain: Reading) -> Bool {
  if not words_in(@stem, plain).is_empty() { return false }
  elsewhere = plain.pieces.filter(
    piece => piece.words.any(word => @numeral.has_word(word)) and not @is_function(piece)
  )
  last = elsewhere.first_where(piece => piece.words.has(@numeral.last_word())) else return false
  letters = name.stem(@number)

  // It does no harm to read the second CH of CH1_CHWST, unless a word is left for the first.
  if name.spaced[last.start..last.end] == letters { return plain.unread_words.is_empty() }

  // B1_CH_SWT and CHILLER_NO1_STS are like this. One letter could be a coincidence, unless it's the
  // schedule's own word and stands alone.
  is_word_alone = last.source == :literal
    and name.runs.any(run => run.start == last.start and run.end == last.end)
  letters.char_list()[0] != description.words[@numeral.last_word()].char_list()[0]
    and (is_word_alone or elsewhere.sum(piece => piece.end - piece.start) > 1)
}

// Returns none if the name is laid out in some other way.
fn around(
  number: Size,
  numeral: Numeral,
  description: Description,
  name: Name,
  plain: Reading,
  glossary: Glossary,
) -> Sides? {
  after = name.letters_after(number)
  if after.is_empty() or name.stem(number).is_empty() { return none }

  // See what each side can spell, if all the letters after the number are the function's.
  stem = name.runs[number - 1]
  strict = Sides { numeral, number, stem, stem_words: [], function_runs: after }
  trial = reading.read_allowing(
    description,
    name,
    glossary,
    :by_any_spelling,
    piece => piece.start >= stem.start and strict.allows(piece, description),
  )
  stem_words = words_in(stem, trial)
  sides = Sides {
    ..strict,
    stem_words: if stem_words.is_empty() { [numeral.last_word()] } else { stem_words },
    function_runs: after.filter(run => not words_in(run, trial).is_empty()),
  }

  spelled = after.flat_map(run => words_in(run, trial))
  if stem_words.is_empty() and sides.is_function_first(description, name, plain, spelled) {
    return none
  }

  if sides.is_machine_elsewhere(description, name, plain) { none } else { sides }
}

// Returns the run that's likeliest to have the number of the machine that this numeral counts.
fn machine_number(
  at: Size,
  description: Description,
  name: Name,
  numbers: Numbers,
  series: Series,
) -> Size? {
  numeral = description.numerals[at]
  if numeral.first_word == numeral.end_word { return none }
  machine = description.words[numeral.last_word()]

  // A lone machine's number varies no more than the site's does, so it may have found no partner.
  partner = numbers.checks[at].partner
  if partner is none and numbers.is_joined(at) { return none }
  number = try (partner else numbers.unread_runs.last())
  if not name.letters_after(number).is_empty() or name.stem(number).starts_with(machine) {
    return number
  }

  // The function may end with a number of its own, as in PUMP1_DP1.
  numbers.unread_runs.last_where(
    run => name.stem(run).starts_with(machine)
      and name.number(run) == numeral.value
      and (partner is none or series.varies(name.stem(run)))
  )
}

// Returns the sides of each machine that the name gives before the function. `plain` and `numbers`
// are how the name reads with no sides.
pub fn find(
  description: Description,
  name: Name,
  plain: Reading,
  numbers: Numbers,
  series: Series,
  glossary: Glossary,
) -> List<Sides> {
  var found = List<Sides>()
  for at, numeral in description.numerals {
    number = machine_number(at, description, name, numbers, series) else continue
    sides = around(number, numeral, description, name, plain, glossary) else continue
    is_likely = name.number(number) == numeral.value or not sides.function_runs.is_empty()
    if numbers.checks[at].partner is not none
        or (is_likely and found.all(other => other.number != number)) {
      found.push(sides)
    }
  }

  found
}
