// Finds every piece of a name that could stand for some of a description's words.
import ./descriptions { Description }
import ./glossary { Glossary }
import ./names { Name }
import ./units { Quantity }

// `lesson` holds a position in the glossary.
pub type Source = literal | lesson(Size) | guess

// These bytes of `Name.spaced` stand for the words at these positions. Extra letters have none.
pub data Piece { start: Size, end: Size, words: List<Size>, source: Source }

// An installer who has an abbreviation for a word seldom makes up a second. So a careful guess for
// such a word has to be too long to be a coincidence.
pub type Guessing = off | careful | free

pub const min_second_abbreviation = 3

fn occurrences(name: Name, letters: Str) -> List<Size> {
  claim every start in result { appears_at(name.spaced.bytes, letters.bytes, start) }

  var starts = List<Size>(), from = 0
  while name.spaced.bytes[from..].find_bytes(letters) is some(offset) {
    starts.push(from + offset)
    from += offset + 1
  }

  starts
}

// Returns a position for each word of the phrase, or none if the description lacks one.
fn find_phrase(description: Description, first: Size, phrase: [Text]) -> List<Size>? {
  var found: List<Size> = [first]
  for word in phrase[1..] {
    // A word that comes twice is looked for further on.
    from = if found.last_where(at => description.words[at] == word) is some(at) {
      at + 1
    } else {
      0
    }

    found.push(from + (try description.words[from..].find(word)))
  }

  found
}

// Returns the byte ranges that begin as the word does, and have more of its letters in order.
fn spellings(name: Name, word: Str) -> List<(Size, Size)> {
  letters = word.char_list()
  var ranges = List<(Size, Size)>()

  // HX is a heat exchanger.
  for initial in 0..(if word.starts_with("ex") { 2 } else { 1 }) {
    for start in occurrences(name, "{letters[initial]}") {
      var end = start, next = initial
      for char in name.spaced[start..].chars {
        next += (letters[next..].find(char) else break) + 1
        end += char.utf8_size()
        ranges.push((start, end))
      }
    }
  }

  ranges
}

// Returns the byte ranges that are units of the quantity that the word names, as GPM is of flow.
fn unit_spellings(name: Name, word: Str) -> List<(Size, Size)> {
  var ranges = List<(Size, Size)>()
  quantity = Quantity.from_name(word) else return ranges
  for spelled in [quantity.spellings, quantity.thermal_form()?.spellings else ""] {
    for unit in spelled.words() {
      if unit.char_count() == 1 { continue }
      for start in occurrences(name, unit) { ranges.push((start, start + unit.size)) }
    }
  }

  ranges
}

// Says whether this byte is in extra letters that have their extra number after them, as the B of
// B1 is.
fn is_in_site_code(name: Name, byte: Size, glossary: Glossary) -> Bool {
  run = name.runs.first_where(each => byte < each.end) else return false
  number = name.number_after(run.end) else return false
  stem = name.stem(number)
  glossary.extra_number(stem, name.number(number)) is not none
    and glossary.extra_letters.any(
      lesson => glossary.lessons[lesson] is :extra_letters(letters) and letters == stem
    )
}

// Says whether a guess would break up a run that's known as a whole, as R for "run" would CHLR.
fn splits_known_run(guess: Piece, name: Name, found: [Piece]) -> Bool {
  guess.source == :guess
    and found.any(
      known => known.source != :guess
        and not known.words.is_empty()
        and known.start <= guess.start
        and guess.end <= known.end
        and guess.end - guess.start < known.end - known.start
        and name.runs.any(run => run.start == known.start and run.end == known.end)
    )
}

// The name has a word of the description there, or the letters of an entry in the glossary.
pub spec fn is_known(
  piece: Piece,
  description: Description,
  name: Name,
  glossary: Glossary,
) -> Bool {
  match piece.source {
    :literal => piece.words is [word]
      and description.words.get(word) is some(text)
      and is_at(piece, name, text)
    :lesson(at) => match glossary.lessons.get(at) {
      some(:abbreviation(letters, _)) | some(:extra_letters(letters)) => is_at(piece, name, letters)
      else => false
    }
    :guess => false
  }
}

spec fn is_at(piece: Piece, name: Name, letters: Str) -> Bool {
  piece.end == piece.start + letters.size
    and appears_at(name.spaced.bytes, letters.bytes, piece.start)
}

pub fn find(
  description: Description,
  name: Name,
  glossary: Glossary,
  guessing: Guessing,
  is_allowed: fn(Piece) -> Bool,
) -> List<Piece> {
  claim if guessing == :off {
    every piece in result { is_known(piece, description, name, glossary) }
  }

  var found = List<Piece>()
  for at, word in description.words {
    for start in occurrences(name, word) {
      found.push(Piece { start, end: start + word.size, words: [at], source: :literal })
    }

    for lesson in glossary.abbreviations(word) {
      :abbreviation(letters, phrase) = glossary.lessons[lesson] else panic("it's an abbreviation")
      for start in occurrences(name, letters) {
        words = find_phrase(description, at, phrase) else break
        found.push(Piece { start, end: start + letters.size, words, source: :lesson(lesson) })
      }
    }

    if guessing == :off { continue }
    is_second = guessing == :careful and glossary.is_abbreviated_here(word)
    for (start, end) in spellings(name, word) + unit_spellings(name, word) {
      if is_second and name.spaced[start..end].char_count() < min_second_abbreviation { continue }
      if is_in_site_code(name, start, glossary) { continue }
      found.push(Piece { start, end, words: [at], source: :guess })
    }
  }

  for lesson in glossary.extra_letters {
    :extra_letters(letters) = glossary.lessons[lesson] else panic("they're extra letters")
    for at, run in name.runs {
      if name.run_text(at) == letters {
        found.push(Piece { start: run.start, end: run.end, words: [], source: :lesson(lesson) })
      }
    }
  }

  found.retain(is_allowed)
  if guessing == :off { return found }
  found.filter(piece => not splits_known_run(piece, name, found))
}
