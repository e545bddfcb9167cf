// Finds the letters that a name has for a numeral's machine. A number that follows them is that
// numeral's anchor.
import ./descriptions { Description, Numeral }
import ./names { Name }
import ./reading { Reading }
import ./series { MachineLetters }

// Returns the number that follows the letters for a numeral's last word, as 02 follows CH.
pub fn find(numeral: Numeral, name: Name, reading: Reading) -> Size? {
  if numeral.first_word == numeral.end_word { return none }
  piece = try reading.pieces.first_where(piece => piece.words.has(numeral.last_word()))
  name.number_after(piece.end)
}

// Returns the letters for a numeral's last word, if no number follows them, as none follows CH in
// CH_FLW2. Letters that begin with the word will do, as CHLR does for CH-1.
pub fn letters_apart(
  numeral: Numeral,
  description: Description,
  name: Name,
  reading: Reading,
) -> Str? {
  from name

  if numeral.first_word == numeral.end_word { return none }
  (start, end) = if reading.pieces.first_where(each => each.words.has(numeral.last_word()))
      is some(piece) {
    (piece.start, piece.end)
  } else {
    word = description.words[numeral.last_word()]
    try reading.unread_letters.first_where(((from, to)) => name.spaced[from..to].starts_with(word))
  }

  // The TW of TWR1_SPD is only part of the machine's letters, but the CH of CHFLW2 may be all of
  // them.
  run = name.runs.first_where(each => end <= each.end) else panic("letters are in a run")
  if name.number_after(run.end) is some(number)
      and (end == run.end or number < name.runs.size - 1) {
    return none
  }

  name.spaced[start..end]
}

// Says where the name has the letters for a numeral's machine, if this run has its number.
pub fn locate(
  numeral: Numeral,
  run: Size,
  description: Description,
  name: Name,
  reading: Reading,
) -> MachineLetters {
  from name

  if find(numeral, name, reading) == run { return :before_number }
  :apart(letters_apart(numeral, description, name, reading) else return :nowhere)
}
