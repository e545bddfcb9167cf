fn point(kind: Kind, unit_text: Str) -> Point {
  Point { id: "", text: "", kind, unit: units.parse(unit_text), unit_text }
}

test "kinds are read in plain words and in BACnet's" {
  expect Kind.parse(each("Sensor", "AI", "binary-input")) == :measurement
  expect Kind.parse(each("command", "Set point", "BO", "Analog Output")) == :command
  expect Kind.parse("AV") == :either
  expect Kind.parse(each("", "trend")) is none
}

test "a fit is as bad as the worse of the kinds' and the units'" {
  sensor = point(:measurement, "°F")
  expect fit(sensor, point(:measurement, "°C")) == :compatible
  expect fit(sensor, point(:command, "°F")) == :incompatible
  expect fit(sensor, point(:either, "psi")) == :incompatible
  expect fit(sensor, point(:either, "°F")) == :unsure
  expect fit(sensor, point(:measurement, "")) == :unsure
}
