// Chooses the likeliest way to cut a name into pieces, given a description to read it as.
import ./descriptions { Description, implied_word }
import ./glossary { Glossary }
import ./names { Name }
import ./pieces { Guessing, Piece }

// With `is_all_or_nothing`, a run is either read to its end or left alone, so that no stray letter
// is taken for an abbreviation.
pub table Mode    | guessing: Guessing | is_all_or_nothing: Bool {
  by_glossary     | :off               | false
  by_spelling     | :careful           | true
  by_any_spelling | :free              | true
  loosely         | :free              | false
}

pub data Reading {
  pieces: List<Piece>,                 // in the name's order, with no letter or word used twice
  unread_letters: List<(Size, Size)>,  // byte ranges, each inside one run
  unread_words: List<Size>,            // apart from those that may be left out
  omissions: List<Size>,               // the lessons that let words be left out
}

// Scores compare field by field.
type Score {
  coverage: Int = 0,
  negated_guesses: Int = 0,
  neatness: Int = 0,
  numbered_letters: Int = 0,
}

Score is Ordered

// A way to read the name up to some position. `chosen` holds positions among the candidates.
type Attempt { chosen: List<Size>, is_word_read: List<Bool>, score: Score }

// How many attempts go on from each position. Trying them all would take exponential time.
const beam_width = 24

fn is_optional(word: Str, glossary: Glossary) -> Bool {
  word == implied_word or glossary.omission(word) is not none
}

// Prefers words in the description's order, pieces that touch, and numbers after the same word.
fn neatness(piece: Piece, previous: Piece?, is_numbered: Bool) -> Int {
  var points = 0
  if previous is some(before) {
    if before.end == piece.start { points += 1 }
    if before.words.last() is some(a) and piece.words.first() is some(b) and a < b { points += 1 }
  }

  if is_numbered { points += 2 }
  points
}

// Returns the piece's word that has a number after it in both the description and the name.
fn numbered_word(piece: Piece, description: Description, name: Name) -> Size? {
  if name.number_after(piece.end) is none { return none }
  piece.words.first_where(word => description.is_numbered(word))
}

// Of the attempts that have read the same words, only the best is worth keeping.
fn offer(edit beam: List<Attempt>, take attempt: Attempt) {
  same = beam.find_where(other => other.is_word_read == attempt.is_word_read)
  if same is none and beam.size < beam_width {
    beam.push(attempt)
    return
  }

  rival = same else beam.find_min_by(other => other.score) else panic("the beam is full")
  if attempt.score > beam[rival].score { beam[rival] = attempt }
}

// Returns where reading may resume, if the name is left unread from `at`.
fn skip_from(name: Name, at: Size, mode: Mode) -> Size? {
  if not mode.is_all_or_nothing or name.spaced[at] == ' ' { return at + 1 }
  name.runs.first_where(run => run.start == at)?.end
}

fn choose(
  candidates: [Piece],
  description: Description,
  name: Name,
  glossary: Glossary,
  mode: Mode,
) -> List<Piece> {
  claim every piece in result { candidates.has(piece) }

  var beams = List.filled(name.spaced.size + 1, List<Attempt>())
  beams[0].push(Attempt {
    chosen: [],
    is_word_read: List.filled(description.words.size, false),
    score: Score {},
  })

  for at in 0..name.spaced.size {
    beam = replace(edit beams[at], [])
    for index, piece in candidates {
      if piece.start != at { continue }
      needed_words = piece.words.count(word => not is_optional(description.words[word], glossary))
      numbered = numbered_word(piece, description, name)
      for attempt in beam {
        if piece.words.any(word => attempt.is_word_read[word]) { continue }
        previous = attempt.chosen.last().map(last => candidates[last])
        var longer = copy attempt
        longer.chosen.push(index)
        for word in piece.words { longer.is_word_read[word] = true }
        longer.score.coverage += piece.end - piece.start + 2 * needed_words
        if piece.source == :guess { longer.score.negated_guesses -= 1 }

        // It's a guess too that a word is implied, or the known W would be cut out of FLW.
        longer.score.negated_guesses -= piece.words.count(word => word >= description.stated_words)
        longer.score.neatness += neatness(piece, previous, numbered is not none)

        // The C2 of TWR1_C2 is "cell 2" sooner than "CT-1", which is short enough already.
        if numbered is some(word) {
          longer.score.numbered_letters += description.words[word].size
        }

        offer(edit beams[piece.end], longer)
      }
    }

    resume = skip_from(name, at, mode) else continue
    for attempt in take beam { offer(edit beams[resume], attempt) }
  }

  best =
    beams[name.spaced.size].max_by(attempt => attempt.score) else panic("a name can be left unread")
  best.chosen.map(index => candidates[index])
}

fn unread_letters(name: Name, chosen: [Piece]) -> List<(Size, Size)> {
  var gaps = List<(Size, Size)>()
  for run in name.runs {
    if run.number is not none { continue }
    var from = run.start
    for piece in chosen {
      if piece.end <= run.start or piece.start >= run.end { continue }
      if piece.start > from { gaps.push((from, piece.start)) }
      from = piece.end
    }

    if from < run.end { gaps.push((from, run.end)) }
  }

  gaps
}

pub fn read_as(description: Description, name: Name, glossary: Glossary, mode: Mode) -> Reading {
  read_allowing(description, name, glossary, mode, _ => true)
}

pub fn read_allowing(
  description: Description,
  name: Name,
  glossary: Glossary,
  mode: Mode,
  is_allowed: fn(Piece) -> Bool,
) -> Reading {
  claim if mode == :by_glossary {
    every piece in result.pieces { pieces.is_known(piece, description, name, glossary) }
  }

  candidates = pieces.find(description, name, glossary, mode.guessing, is_allowed)
  chosen = choose(candidates, description, name, glossary, mode)
  var unread_words = List<Size>(), omissions = List<Size>()
  for at, word in description.words {
    if word == implied_word or chosen.any(piece => piece.words.has(at)) { continue }
    if glossary.omission(word) is some(lesson) {
      omissions.push(lesson)
    } else {
      unread_words.push(at)
    }
  }

  Reading { unread_letters: unread_letters(name, chosen), pieces: chosen, unread_words, omissions }
}

pub fn Reading.is_complete(self) -> Bool { @unread_letters.is_empty() and @unread_words.is_empty() }

// Says whether these pieces can be laid end to end over all of a name's letters. The likeliest
// reading may leave some out, when a long description has other words to offer.
pub fn can_cover(candidates: [Piece], name: Name) -> Bool {
  var is_reached = List.filled(name.spaced.size + 2, false)
  is_reached[0] = true
  for run in name.runs {
    for at in run.start..run.end {
      if not is_reached[at] { continue }
      if run.number is not none { is_reached[run.end] = true }
      for piece in candidates {
        if piece.start == at { is_reached[piece.end] = true }
      }
    }

    is_reached[run.end + 1] = is_reached[run.end]
  }

  is_reached[name.spaced.size]
}
