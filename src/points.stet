// A point in either list, and whether two of them could be the same thing.
import ./glossary { Lesson }
import ./units { Fit, Unit }

// `either` is a BACnet value object, which may hold a reading or a setpoint.
pub table Kind | spellings: Str {
  measurement  | "measurement sensor status alarm input ai bi di mi msi analoginput binaryinput digitalinput multistateinput"
  command      | "command cmd setpoint output ao bo do mo mso analogoutput binaryoutput digitaloutput multistateoutput"
  either       | "either av bv mv msv analogvalue binaryvalue multistatevalue"
}

pub fn Kind.parse(spelling: Str) -> Kind? {
  plain = spelling.lower_ascii().replace(" ", "").replace("-", "").replace("_", "")
  for kind in Kind.all {
    if kind.spellings.words().has(plain) { return kind }
  }

  none
}

// `id` is unique in its list. For a controller's point, `id` is its name, and `text` is that
// without any site code that the engineer named.
pub data Point { id: Text, text: Text, kind: Kind, unit: Unit, unit_text: Text }

pub table kind_fit(a: Kind, b: Kind) -> Fit {
  :measurement | :measurement => :compatible
  :command     | :command     => :compatible
  :measurement | :command     => :incompatible
  :command     | :measurement => :incompatible
  _            | _            => :unsure
}

// Only compatible points are paired by the program. The engineer may also confirm unsure ones.
pub fn fit(a: Point, b: Point) -> Fit {
  claim if a.kind == :measurement and b.kind == :command { result == :incompatible }
  claim if a.kind == :command and b.kind == :measurement { result == :incompatible }
  claim if units.fit(a.unit, b.unit) == :incompatible { result == :incompatible }
  claim if result == :incompatible {
    (a.kind != b.kind and a.kind != :either and b.kind != :either)
      or units.fit(a.unit, b.unit) == :incompatible
  }

  claim (result == :compatible)
    == (a.kind == b.kind and a.kind != :either and units.fit(a.unit, b.unit) == :compatible)

  match (kind_fit(a.kind, b.kind), units.fit(a.unit, b.unit)) {
    (:compatible, :compatible) => :compatible
    (:incompatible, _) | (_, :incompatible) => :incompatible
    else => :unsure
  }
}

pub data Plant {
  schedule: List<Point>,
  controller: List<Point>,
  rejected: Set<Link> = Set(),  // the links that the engineer says are no pair
  given: Set<Lesson> = Set(),   // the abbreviations that the engineer gave, in order
}

// A position in the schedule, and one in the controller's list.
pub data Link { point: Size, name: Size }

pub fn Plant.has(self, link: Link) -> Bool {
  link.point < @schedule.size and link.name < @controller.size
}

pub fn Plant.fit(self, link: Link) -> Fit {
  require @has(link)

  fit(@schedule[link.point], @controller[link.name])
}

// Says whether a link could be a pair, as far as kinds, units and the engineer's rejections go.
pub fn Plant.allows(self, link: Link) -> Bool {
  require @has(link)

  @fit(link) != :incompatible and not @rejected.has(link)
}

pub spec fn Plant.rejects_none(self, point: Size, names: [Size]) -> Bool {
  every name in names { not @rejected.has(Link { point, name }) }
}
