// Recognizes the units in a list, however they're spelled, by the quantity that they measure.
import unicode

// A quantity's name is also the word that a schedule uses for it, and for its thermal form, which
// has the units that are built on the ton or the Btu. Spellings are as `normalize` leaves them, and
// take in BACnet's names for units.
pub table Quantity | spellings: Str {
  temperature      | "f c k degf degc degk degreesf degreesc fahrenheit celsius kelvin ℉ ℃ degreesfahrenheit degreescelsius degreeskelvin"
  pressure         | "psi psig psia psid pa kpa mpa bar bars mbar inwc inwg inh2o fth2o inhg mmhg pascals kilopascals inchesofwater poundsforcepersquareinch"
  flow             | "gpm gph gal/min l/s lps l/min lpm l/h m3/h m3/hr m3/s cfm usgallonsperminute literspersecond cubicmetersperhour cubicfeetperminute"
  power            | "w kw mw hp watts kilowatts megawatts"
  thermal_power    | "ton tons tr btu/h btu/hr btuh mbh tonsrefrigeration btusperhour"
  energy           | "wh kwh mwh mj gj watthours kilowatthours"
  thermal_energy   | "btu kbtu tonh tonhr tonhours"
  current          | "a ma amp amps amperes milliamperes"
  voltage          | "v kv mv vac vdc volt volts"
  speed            | "hz rpm hertz revolutionsperminute"
  percentage       | "% pct percent %open %rla %fla"
  humidity         | "%rh rh percentrelativehumidity"
  level            | "mm cm m in ft inches feet meters millimeters"
  volume           | "gal l m3 gallons usgallons liters litres cubicmeters"
  time             | "s sec min h hr hrs seconds minutes hours"
  state            | "on/off off/on open/closed closed/open start/stop stop/start normal/alarm binary bool boolean"
}

pub table Quantity.thermal_form(self) -> Quantity? {
  :power  => :thermal_power
  :energy => :thermal_energy
  else    => none
}

pub type Unit = unstated | known(Quantity) | unfamiliar(Text)

// The cases run from best to worst.
pub type Fit = compatible | unsure | incompatible

fn normalize(spelling: Str) -> Text {
  var plain = ""
  for char in unicode.lower(spelling).chars {
    match char {
      ' ' | '-' | '_' | '.' | '°' | 'º' => {}
      '³' => plain.push('3')
      else => plain.push_char(char)
    }
  }

  plain
}

pub fn parse(spelling: Str) -> Unit {
  plain = normalize(spelling)
  if plain.is_empty() and (spelling.contains("°") or spelling.contains("º")) {
    return :unfamiliar("°")  // It may be an angle or a temperature.
  }

  if plain is "" | "none" | "nounits" | "n/a" { return :unstated }
  for quantity in Quantity.all {
    if quantity.spellings.words().has(plain) { return :known(quantity) }
  }

  :unfamiliar(plain)
}

// The quantities that the engineer may confirm against each other, in either direction.
pub spec fn are_uncertain(a: Quantity, b: Quantity) -> Bool {
  cases: List<(Quantity, Quantity)> = [
    (:humidity, :percentage),
    (:level, :pressure),
    (:percentage, :speed),
    (:power, :thermal_power),
    (:energy, :thermal_energy),
  ]
  cases.has((a, b)) or cases.has((b, a))
}

// Says whether the units measure the same quantity, and just one is built on the ton or the Btu.
pub fn is_one_thermal(a: Unit, b: Unit) -> Bool {
  (:known(x), :known(y)) = (a, b) else return false
  x.thermal_form() == y or y.thermal_form() == x
}

pub fn fit(a: Unit, b: Unit) -> Fit {
  claim if a == b { result == :compatible }
  claim if a is :known(x) and b is :known(y) and x != y { result != :compatible }

  // A confirmed pair is refused for its units exactly when both are recognized, they differ, and
  // they're none of the uncertain cases.
  claim (result == :incompatible)
    == (a is :known(x) and b is :known(y) and x != y and not are_uncertain(x, y))

  // Unlike units are paired unasked only if one is blank and the other is on/off or the like.
  claim if result == :compatible and a != b {
    a is :unstated | :known(:state) and b is :unstated | :known(:state)
  }

  if a == b { return :compatible }

  // A chiller's tons are its cooling load, but its kW may be that or the power that it draws.
  if is_one_thermal(a, b) { return :unsure }
  match (a, b) {
    // Controllers often show relative humidity as a plain percentage.
    (:known(:humidity), :known(:percentage)) | (:known(:percentage), :known(:humidity)) => :unsure
    // A schedule gives pump head in ft and drive speed in %, where a controller shows psi and Hz.
    (:known(:level), :known(:pressure)) | (:known(:pressure), :known(:level)) => :unsure
    (:known(:percentage), :known(:speed)) | (:known(:speed), :known(:percentage)) => :unsure
    (:known(_), :known(_)) => :incompatible
    // Most lists leave the units of a two-state point blank.
    (:known(:state), :unstated) | (:unstated, :known(:state)) => :compatible
    else => :unsure
  }
}
