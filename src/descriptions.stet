// Takes a schedule's description apart into words and equipment numbers.
import unicode
import ./names

// The 2 of "chilled water pump 2". Its family is "chilled water pump", which is the words at
// `first_word..end_word`. Each family is numbered on its own.
pub data Numeral { value: Int, family: Text, first_word: Size, end_word: Size }

pub fn Numeral.has_word(self, word: Size) -> Bool { @first_word <= word < @end_word }

// Returns the word that the number follows. The family has to have words of its own.
pub fn Numeral.last_word(self) -> Size { @end_word - 1 }

// A type of equipment and its number. "Compressor 2 of chiller 1" is a machine with two of these.
pub data Label { family: Text, number: Int }

pub fn Numeral.label(self) -> Label { Label { family: @family, number: @value } }

// The first `stated_words` were in the text. The implied word follows, unless it's among them.
pub data Description { words: List<Text>, stated_words: Size, numerals: List<Numeral> }

// In a chiller plant this goes without saying, so either list may leave it out.
pub const implied_word = "water"

const number_words: List<Text> = "zero one two three four five six seven eight nine ten eleven twelve thirteen fourteen fifteen sixteen seventeen eighteen nineteen twenty".words()
  .map(word => copy word)

fn number_in(word: Str) -> Int? { word.to_int() else number_words.find(word) }

fn is_instrument(word: Str) -> Bool { word is "sensor" | "transmitter" }

// "No" is filler in "chiller no. 2" but not in "no flow", and "sensor" isn't in "sensor fault".
fn is_filler(word: Str, after: [Text]) -> Bool {
  if word is "the" | "number" { return true }
  next = after.first() else return word == "no" or is_instrument(word)
  if word == "no" { return number_in(next) is not none }
  is_instrument(word) and next is not "alarm" | "error" | "fail" | "failure" | "fault"
}

fn may_be_preposition(word: Str) -> Bool { word is "on" | "of" | "for" | "at" }

// Says whether a word names something that has a place, and isn't switched on or off.
fn has_place(word: Str) -> Bool {
  is_instrument(word) or word is "temperature" | "pressure" | "flow" | "humidity" | "level"
}

// "On" is a state, as in "on command", unless it plainly leads to a place: "sensor on roof", "flow
// on bypass", "on the roof", "on pump 2" or "on pump A".
fn is_preposition(word: Str, before: [Text], after: [Text]) -> Bool {
  if not may_be_preposition(word) or after.is_empty() { return false }
  if word != "on" or (before.last() is some(last) and has_place(last)) { return true }
  place = after[..after.find_where(each => may_be_preposition(each)) else after.size]
  place.any(each => each == "the" or each.size == 1 or number_in(each) is not none)
}

// Returns the phrases between punctuation and prepositions, with no filler in them.
fn phrases(text: Str) -> List<List<Text>> {
  var found = List<List<Text>>()
  for clause in unicode.lower(text)
      .replace(" - ", ",")
      .replace("–", ",")
      .replace("—", ",")
      .split_in(ascii_set(",:;()")) {
    found.push([])
    words = names.cut(clause).spaced.words().map(word => copy word)
    for at, word in words {
      if is_preposition(word, words[..at], words[at + 1..]) {
        found.push([])
      } else if not is_filler(word, words[at + 1..]) {
        found[found.size - 1].push(word)
      }
    }
  }

  found
}

pub fn parse(text: Str) -> Description {
  var words = List<Text>(), numerals = List<Numeral>(), first_word = 0
  for phrase in phrases(text) {
    var starts_family = true
    for word in phrase {
      if number_in(word) is some(value) {
        // The 2 of "tower 1-2" has no words of its own.
        family = if numerals.last() is some(last) and first_word == words.size {
          "{last.family} #"
        } else {
          words[first_word..].join(" ")
        }

        numerals.push(Numeral { value, family, first_word, end_word: words.size })
        first_word = words.size
      } else {
        if starts_family { first_word = words.size }
        words.push(word)
      }

      starts_family = false
    }
  }

  stated_words = words.size
  words.push_unique(implied_word)
  Description { words, stated_words, numerals }
}

// Says whether a word is the one that a number follows, as "pump" is in "water pump 2".
pub fn Description.is_numbered(self, word: Size) -> Bool {
  @numerals.any(numeral => numeral.end_word == word + 1)
}

// Says whether a word names a piece of equipment, as both do in "water pump 2".
pub fn Description.is_in_family(self, word: Size) -> Bool {
  @numerals.any(numeral => numeral.has_word(word))
}

pub fn Description.labels_at(self, numerals: [Size]) -> List<Label> {
  numerals.map(at => @numerals[at].label())
}
