fn words_of(text: Str) -> Text {
  description = parse(text)
  description.words[..description.stated_words].join(" ")
}

fn numerals_of(text: Str) -> Text {
  parse(text).numerals.map(numeral => "{numeral.family}={numeral.value}").join(", ")
}

test "filler is dropped" {
  expect words_of("Supply temperature sensor on chiller two") == "supply temperature chiller"
  expect words_of("Chiller No. 1 on") == "chiller on"
  expect words_of(each("Temperature sensor on roof", "Temperature on the roof"))
    == "temperature roof"
  expect words_of("Status on pump A") == "status pump a"
  expect words_of("CH-2 kW") == "ch kw"
}

test "water is implied" {
  expect parse("Supply temp").words == ["supply", "temp", "water"]
  expect parse("Water temp").words == ["water", "temp"]
}

test "a number belongs to the phrase before it" {
  expect numerals_of(
    each(
      "Supply temperature sensor on chiller two",
      "Chiller #02 supply temperature",
      "Supply temperature - chiller no. 2",
      "Supply temperature (Chiller-2)",
      "Chiller (2) supply temperature",
    )
  ) == "chiller=2"
  expect numerals_of("Cooling tower 1 cell 3 fan") == "cooling tower=1, cell=3"
  expect numerals_of("Tower 1-2 fan") == "tower=1, tower #=2"
  expect numerals_of("Outside air temperature") == ""
}

test "a family's words are in the description" (text: Text) {
  description = parse(text)
  for numeral in description.numerals {
    expect numeral.first_word <= numeral.end_word <= description.words.size
  }
}

// Functions that a schedule may list side by side. Many differ only in a word that's filler
// elsewhere.
const functions: List<Str> = [
  "alarm",
  "flow alarm",
  "no flow alarm",
  "no flow",
  "flow",
  "sensor alarm",
  "flow sensor fault",
  "flow transmitter failure",
  "flow fault",
  "command",
  "on command",
  "off command",
  "on",
  "on off command",
  "on time",
  "time",
  "air on temperature",
  "air temperature",
  "compressor on status",
]

test "a function keeps all its words, wherever the machine is named" {
  function = each(functions)
  wording = each(
    "Pump 2 F",
    "Pump no. 2 F",
    "Pump number two: F",
    "Pump 2 F sensor",
    "F, pump 2",
    "F of pump 2",
    "F on pump 2",
    "F for the pump no 2",
    "F sensor on pump two",
    "F transmitter (pump 2)",
  )
  description = parse(wording.replace("F", function))
  expect description.numerals.map(numeral => (numeral.family[..], numeral.value)) == [("pump", 2)]
  expect description.words[..description.stated_words].filter(word => word != "pump").join(" ")
    == function
}

test "a quantity on a place reads just as it does at that place" {
  quantity = each("Temperature", "Supply temperature", "pressure", "FLOW", "humidity", "Tank level")
  place =
    each("bypass", "main header", "the roof", "pump 2", "secondary loop, east", "inlet of pump 1")
  expect parse("{quantity} on {place}") == parse("{quantity} at {place}")
}

test "\"on\" is kept if no word follows it, or if it doesn't come straight after a quantity" {
  text = each(
    "flow on",
    "flow on, bypass",
    "flow, on command",
    "flow switch on status",
    "power on status",
    "air on temperature",
  )
  expect words_of(text) == text.replace(",", "")
}
