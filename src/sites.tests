// Makes up plants for tests, along with their true pairs and the installer's true habits.
import random
import ./glossary { Lesson }
import ./points { Link, Plant, Point }
import ./samples

// Each word, and the ways that an installer might write it.
const chiller_habits: List<Str> = [
  "chiller CH CHL CHLR",
  "chilled CH CHL",
  "condenser C CD CND",
  "water W",
  "pump P PMP",
  "cooling C",
  "tower T TWR",
  "supply S SUP",
  "return R RET",
  "temperature T TMP TEMP",
  "oil O OIL",
  "pressure P PR PRS",
  "flow F FLW GPM",
  "power KW PWR",
  "status S ST STS",
  "speed SPD",
  "setpoint SP STPT",
  "enable EN ENA",
  "fan F FAN",
  "basin B BSN",
  "alarm A ALM",
]

// Each family, and its points.
const chiller_families: List<Str> = [
  "chiller;chilled water supply temperature|F;chilled water return temperature|F;condenser water supply temperature|F;condenser water return temperature|F;oil temperature|F;oil pressure|psi;condenser pressure|psi;chilled water flow|gpm;power|kW;status;alarm;enable||BO;supply temperature setpoint|F|AO",
  "chilled water pump;status;speed|%|AO;enable||BO;power|kW",
  "condenser water pump;status;speed|%|AO;enable||BO",
  "cooling tower;fan status;fan speed|%|AO;basin temperature|F;fan alarm",
]

// `initials` has each family's, and then the ways that an installer might write them. With none,
// the schedule says "chiller 1" and not "CH 1". One point in `odds` is left out of each list.
pub data Design {
  habits: List<Str> = chiller_habits,
  families: List<Str> = chiller_families,
  initials: List<Str> = [],
  odds: Int = 15,
}

pub const by_words = Design {}

pub const by_initials = Design {
  initials: ["CH CH CHL CHLR EQ", "P P PMP PUMP", "CWP CWP CDP", "CT CT CTWR TWR"],
}

// CH and CWP both spell CHWP. So many points are left out that one family's missing sensor often
// faces another's unscheduled one.
pub const by_alike_initials = Design {
  initials: ["CH CH CHL CHLR", "CHWP CHWP CHP", "CWP CWP CDP CP", "CT CT CTWR"],
  odds: 5,
}

pub const heating_plant = Design {
  habits: [
    "boiler B BLR",
    "hot H",
    "heating H HTG",
    "water W WTR",
    "pump P PMP",
    "primary P PRI",
    "secondary S SEC",
    "air A",
    "handler H HDL",
    "exhaust E EX EXH",
    "fan F FAN",
    "supply S SUP",
    "return R RTN",
    "mixed M MIX",
    "flue F FL",
    "gas G GAS",
    "temperature T TMP TEMP",
    "pressure P PRES",
    "static S STC",
    "flow F FL FLW",
    "humidity H HUM RH",
    "damper D DMP DPR",
    "valve V VLV",
    "command C CMD",
    "status S STAT",
    "speed SP SPD",
    "fault F FLT",
    "filter FIL FLTR",
    "current C CUR AMPS",
  ],
  families: [
    "boiler;hot water supply temperature|F;hot water return temperature|F;flue gas temperature|F;gas pressure|psi;gas flow|cfm;status;fault;command||BO",
    "primary hot water pump;status;fault;speed|%|AO;current|A",
    "secondary hot water pump;status;fault;speed|%|AO;current|A",
    "air handler;supply air temperature|F;return air temperature|F;mixed air temperature|F;return air humidity|%RH;static pressure|inwc;filter status;fan status;heating valve command|%|AO;exhaust damper command|%|AO",
    "exhaust fan;status;fault;speed|%|AO",
  ],
}

pub const heating_by_initials = Design {
  ..heating_plant,
  initials: ["B B BLR", "HWP HWP HP", "SHWP SHWP SP", "AHU AHU AH", "EF EF EXF"],
}

// The matcher was never tuned on this plant. Before you tune on it, make up another to take its
// place.
pub const cold_store = Design {
  habits: [
    "compressor C CMP COMP",
    "condenser CN CND COND",
    "evaporator E EV EVAP",
    "glycol G GLY",
    "pump P PMP",
    "circulation C CIRC",
    "suction S SUC",
    "discharge D DIS DSCH",
    "oil O OIL",
    "motor M MTR",
    "liquid L LIQ",
    "inlet I IN",
    "outlet O OUT",
    "coil C COIL",
    "defrost D DEF",
    "drain DR DRN",
    "fan F FAN",
    "temperature T TE TEMP",
    "pressure P PRESS",
    "level L LVL",
    "current I CUR AMP",
    "status S STS",
    "speed SP SPD",
    "start STA STRT",
    "trip TR TRP",
  ],
  families: [
    "compressor;suction pressure|kPa;discharge pressure|kPa;oil pressure|kPa;suction temperature|C;discharge temperature|C;motor temperature|C;motor current|A;status;trip;start||BO",
    "condenser;inlet temperature|C;outlet temperature|C;liquid level|mm;liquid pressure|kPa;fan status;fan speed|%|AO",
    "evaporator;inlet temperature|C;outlet temperature|C;coil temperature|C;defrost temperature|C;drain temperature|C;defrost status;fan status",
    "glycol pump;status;trip;speed|%|AO;discharge pressure|kPa",
    "circulation pump;status;trip;speed|%|AO;discharge pressure|kPa",
  ],
}

pub const cold_store_by_initials = Design {
  ..cold_store,
  initials: ["COMP COMP CMP", "COND COND CND CD", "EVAP EVAP EV", "GCP GCP GP", "CP CP CIRCP"],
}

// What a glossary is trying to find out. Words and families are in lower case.
pub data Installer { prefix: Text, written: Map<Text, Text>, shifts: Map<Text, Int> }

pub fn Installer.agrees_with(self, lesson: Lesson) -> Bool {
  match lesson {
    :abbreviation(letters, words) =>
      letters.replace(" ", "").upper_ascii() == words.map(word => @written[word]).join("")
    :extra_letters(letters) => letters.upper_ascii() == @prefix.trim_chars(ascii_set("1."))
    :extra_number(stem, value) => "{stem}{value}".upper_ascii() == @prefix
    :offset(family, _, shift) => @shifts.get(family) == shift
    :renumbering(family, _, from, to) => @shifts.get(family) == to - from
    :omission(_) | :omitted_number(_, _) => false  // These installers leave nothing out.
    // Nor do they put two numbers after the same letters, or run two together.
    :order(_, _) | :unplaced(_, _, _) | :joined(_, _, _) => false
  }
}

// `true_names` has the name for each id that was installed.
pub data Site {
  plant: Plant,
  confirmed: List<Link>,
  true_names: Map<Text, Text>,
  installer: Installer,
}

// One pair is confirmed in each of the first `confirmed_families`.
pub fn made_up(seed: Int, confirmed_families: Int, design: Design = by_words) -> Site {
  var rng = random.new(seed), written = Map<Text, Text>()
  for habit in design.habits {
    words = habit.words().list()
    written[words[0]] = words[rng.between(1, words.size - 1)]
  }

  prefix = ["", "B1", "PLANT."][rng.below(3)]
  gap = ["", "_", "-"][rng.below(3)]
  var schedule = List<Point>(), controller = List<Point>(), true_names = Map<Text, Text>()
  var confirmed_ids = List<Text>(), shifts = Map<Text, Int>()
  for rank, family in design.families {
    parts = family.split(';').list()
    shift = [0, 0, 1, -1, 10][rng.below(5)]
    var machine = copy parts[0]
    if not design.initials.is_empty() {
      spellings = design.initials[rank].words().list()
      machine = spellings[0]
      written[machine.lower_ascii()] = spellings[rng.between(1, spellings.size - 1)]
    }

    shifts[machine.lower_ascii()] = shift
    equipment = prefix + machine.lower_ascii().words().map(word => written[word]).join("")
    for number in 1..=rng.between(2, 3) {
      for at, row in parts[1..] {
        planned = samples.point(row)
        id = "{machine} {number} {planned.text}"
        name = "{equipment}{(number + shift).zero_pad(2)}{gap}"
          + planned.text.words().map(word => written[word]).join(gap)
        is_confirmed = rank < confirmed_families and number == 1 and at == 0
        if is_confirmed { confirmed_ids.push(id) }

        // Some are never installed, and others are installed but not in the schedule.
        fate = if is_confirmed { 2 } else { rng.below(design.odds) }
        if fate != 0 { schedule.push(Point { ..planned, id, text: id }) }
        if fate != 1 {
          controller.push(Point { ..planned, id: name, text: name })
          true_names[id] = name
        }
      }
    }
  }

  if Set.of(controller.map(name => name.id)).size < controller.size { panic("names are unique") }
  rng.shuffle(edit controller)
  confirmed = confirmed_ids.map(id => Link {
    point: schedule.find_where(point => point.id == id) else panic("it's scheduled"),
    name: controller.find_where(name => name.id == true_names[id]) else panic("it's installed"),
  })

  installer = Installer { prefix, written, shifts }
  Site { plant: Plant { schedule, controller }, confirmed, true_names, installer }
}

// Few enough scraps that descriptions and names often overlap.
const scraps: List<Str> = [
  "chiller", "CH", "C", "temp", "T", "water", "W", "on", "Ä", "0", "1", "2", "two",
  "9223372036854775807", " ", "_", ",",
]

fn jumbled_points(edit rng: random.Rng) -> List<Point> {
  var listed = List<Point>()
  for _ in 0..rng.below(7) {
    var row = ""
    for _ in 0..rng.below(6) {
      row.add(scraps[rng.below(scraps.size)] + ["", " "][rng.below(2)])
    }

    listed.push(
      samples.point(row + ["|F", "|F", "|C", "|psi", "|", "|F|AO", "|F|AV"][rng.below(7)])
    )
  }

  listed
}

// Returns lists that make no sense, with up to three of the drawn pairs confirmed.
pub fn jumbled(seed: u64, confirms: [(u8, u8)]) -> (Plant, List<Link>) {
  var rng = random.new(seed)
  plant = Plant { schedule: jumbled_points(edit rng), controller: jumbled_points(edit rng) }
  var confirmed = List<Link>()
  for (point, name) in confirms.first_items(3) {
    link = Link { point: point % 4, name: name % 4 }
    is_new = confirmed.all(other => other.point != link.point and other.name != link.name)
    if plant.has(link) and plant.fit(link) != :incompatible and is_new { confirmed.push(link) }
  }

  (plant, confirmed)
}
