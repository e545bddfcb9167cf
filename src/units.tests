fn fit_of(a: Str, b: Str) -> Fit { fit(parse(a), parse(b)) }

test "a unit is recognized however it's spelled" {
  expect parse(each("°F", "deg F", "DEG_C", "degrees-fahrenheit", "K")) == :known(:temperature)
  expect parse(each("GPM", "m³/h", "L/s")) == :known(:flow)
  expect parse(each("in. w.c.", "kPa")) == :known(:pressure)
  expect parse(each("", "-", "no-units")) == :unstated
  expect parse("µS/cm") == :unfamiliar("µs/cm")
}

test "no spelling belongs to two quantities" {
  for quantity in Quantity.all {
    for spelling in quantity.spellings.words() { expect parse(spelling) == :known(quantity) }
  }
}

test "units fit when they measure the same quantity" {
  expect fit_of("°F", "degC") == :compatible
  expect fit_of("on/off", "") == :compatible
  expect fit_of("pH", "PH") == :compatible
  expect fit_of("kW", "kWh") == :incompatible
  expect fit_of("°F", each("psi", "%", "%RH", "on/off")) == :incompatible
  expect fit_of("°F", each("", "furlongs")) == :unsure
  expect fit_of("%RH", "%") == :unsure
}

test "a length may be a pressure, and a percentage a speed, but no more" {
  expect fit_of(each("ft", "m", "in"), each("psi", "kPa", "ft H2O")) == :unsure
  expect fit_of(each("%", "percent"), each("Hz", "rpm")) == :unsure
  expect fit_of(each("ft", "psi"), each("%", "%RH", "Hz", "gpm")) == :incompatible
  expect fit_of("%RH", each("Hz", "rpm")) == :incompatible
}

test "the order of two units doesn't matter" (a: Unit, b: Unit) { expect fit(a, b) == fit(b, a) }

test "a degree sign alone is a unit, and doesn't fit a two-state point" {
  expect fit_of(each("°", "º", "° "), each("", "on/off")) == :unsure
  expect fit_of("°", "º") == :compatible
}

table Mark | text: Str | says_nothing: Bool {
  space    | " "       | true
  dash     | "-"       | true
  line     | "_"       | true
  dot      | "."       | true
  degree   | "°"       | false
  ordinal  | "º"       | false
  cubed    | "³"       | false
  percent  | "%"       | false
}

test "units made of marks are blank only if every mark is a placeholder" (marks: List<Mark>) {
  expect (parse(marks.map(mark => mark.text).join("")) == :unstated)
    == marks.all(mark => mark.says_nothing)
}
