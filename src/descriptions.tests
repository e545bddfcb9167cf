fn words_of(text: Str) -> Text {
  description = parse(text)
  description.words[..description.stated_words].join(" ")
}

fn numerals_of(text: Str) -> Text {
  parse(text).numerals.map(numeral => "{numeral.family}={numeral.value}").join(", ")
}

test "filler is dropped" {
  expect words_of("Supply temperature sensor on chiller two") == "supply temperature chiller"
  expect words_of("Chiller No. 1 on") == "chiller on"
  expect words_of("CH-2 kW") == "ch kw"
}

test "water is implied" {
  expect parse("Supply temp").words == ["supply", "temp", "water"]
  expect parse("Water temp").words == ["water", "temp"]
}

test "a number belongs to the phrase before it" {
  expect numerals_of(
    each(
      "Supply temperature sensor on chiller two",
      "Chiller #02 supply temperature",
      "Supply temperature - chiller no. 2",
      "Supply temperature (Chiller-2)",
      "Chiller (2) supply temperature",
    )
  ) == "chiller=2"
  expect numerals_of("Cooling tower 1 cell 3 fan") == "cooling tower=1, cell=3"
  expect numerals_of("Tower 1-2 fan") == "tower=1, tower #=2"
  expect numerals_of("Outside air temperature") == ""
}

test "a family's words are in the description" (text: Text) {
  description = parse(text)
  for numeral in description.numerals {
    expect numeral.first_word <= numeral.end_word <= description.words.size
  }
}
