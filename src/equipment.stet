// Says which machine a point belongs to.
import ./descriptions { Description, Label, Numeral }
import ./points { Kind }
import ./units { Quantity }

fn is_function(word: Str) -> Bool {
  Quantity.from_name(word) is not none or Kind.parse(word) is not none
}

// If no word is left for the function, it has run into a family: "supply temperature chiller 2".
fn is_run_in(description: Description) -> Bool {
  description.numerals.sum(each => each.end_word - each.first_word) == description.stated_words
}

// Returns the numeral's family, without a function that has run into it.
fn equipment_of(numeral: Numeral, description: Description) -> Text {
  words = description.words[numeral.first_word..numeral.end_word]
  if is_run_in(description)
      and words.find_where(word => is_function(word)) is some(function)
      and words[function..].find_where(word => not is_function(word)) is some(offset) {
    return words[function + offset..].join(" ")
  }

  numeral.family
}

// Returns a label for each numeral, which is the same wherever the description has the function.
pub fn labels(description: Description) -> List<Label> {
  description.numerals.map(numeral => Label {
    family: equipment_of(numeral, description),
    number: numeral.value,
  })
}

// Returns the labels of the point's machine. The 2 of "chiller 1 temperature 2" is the sensor's
// own.
pub fn machine(description: Description) -> List<Label> {
  var found = labels(description)
  if description.numerals is [_, .., last]
      and last.first_word < last.end_word
      and is_run_in(description)
      and is_function(description.words[last.last_word()]) {
    found.truncate(found.size - 1)
  }

  found
}
