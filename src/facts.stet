// Applies what the engineer already knows to the lists, before any matching.
import glob
import unicode
import ./glossary { Lesson }
import ./ledger { Ledger }
import ./points { Kind, Link, Plant, Point }
import ./units

// Stands for whole names, in any case. Only * is special.
pub type Pattern { wildcard: Text }

pub fn Pattern.new(text: Str) -> Pattern {
  Pattern { wildcard: unicode.fold_simple(text).replace(`\`, `\\`).replace("?", `\?`) }
}

// The kind or the units to fill in, for the names that match.
pub data Filling<T> { pattern: Pattern, value: T }

// Each list is in the file's order.
pub data Facts {
  kinds: List<Filling<Kind>> = [],
  units: List<Filling<Text>> = [],
  site_codes: List<Text> = [],
  rejected: Set<Link> = Set(),
  meanings: Set<Lesson> = Set(),
}

fn first_match<T>(fillings: [Filling<T>], name: Str) -> read Filling<T>? {
  from fillings

  folded = unicode.fold_simple(name)
  fillings.first_where(each => glob.matches_wildcard(each.pattern.wildcard, folded))
}

// The name is the same, and so are its kind and its units wherever the list states them.
spec fn keeps_what_is_stated(listed: Point, filled: Point) -> Bool {
  filled.id == listed.id
    and (listed.kind == :either or filled.kind == listed.kind)
    and (listed.unit == :unstated
      or (filled.unit == listed.unit and filled.unit_text == listed.unit_text))
}

pub spec fn only_fills_gaps(listed: Plant, filled: Plant) -> Bool {
  filled.schedule == listed.schedule
    and filled.controller.size == listed.controller.size
    and every at, name in listed.controller { keeps_what_is_stated(name, filled.controller[at]) }
}

fn Facts.fill(self, edit name: Point) {
  claim keeps_what_is_stated(old name, name)

  if name.kind == :either and first_match(@kinds, name.id) is some(filling) {
    name.kind = filling.value
  }

  if name.unit == :unstated and first_match(@units, name.id) is some(filling) {
    name.unit = units.parse(filling.value)
    name.unit_text = filling.value
  }
}

// Returns what follows the code, if the name begins with it and it doesn't end inside a number.
fn after_site_code(name: Str, code: Str) -> Str? {
  from name

  var rest = name, ends_in_digit = false
  for char in code.chars {
    next = try rest.chars.first()
    if unicode.fold_char(next) != unicode.fold_char(char) { return none }
    rest = rest[next.utf8_size()..]
    ends_in_digit = char.is_digit()
  }

  if ends_in_digit and rest.get(0) is some('0'..='9') { none } else { rest }
}

// Takes off the longest site code that applies.
fn Facts.without_site_code(self, name: Str) -> Text {
  @site_codes.filter_map(code => after_site_code(name, code)).min_by(rest => rest.size) else name
}

fn Facts.informed_plant(self, listed: Ledger) -> Plant {
  claim result.rejected == @rejected and result.given == @meanings
  claim only_fills_gaps(listed.plant, result)

  // No confirmed pair comes to be refused for its kinds or units.
  claim ledger.can_stand(result, listed.confirmed)

  confirmed_names = Set.of(listed.confirmed.map(link => link.name))
  var controller = copy listed.plant.controller
  for at, edit name in controller {
    name.text = @without_site_code(name.id)
    if not confirmed_names.has(at) { @fill(edit name) }
  }

  Plant { schedule: listed.plant.schedule, controller, rejected: @rejected, given: @meanings }
}

// Starts a ledger afresh, from the same confirmed pairs and the lists with the facts applied.
pub fn Facts.apply(self, listed: Ledger) -> Ledger {
  proved require every link in listed.confirmed { not @rejected.has(link) }
  claim result.confirmed == listed.confirmed and only_fills_gaps(listed.plant, result.plant)
  claim result.plant.rejected == @rejected and result.plant.given == @meanings

  Ledger(@informed_plant(listed), listed.confirmed) catch _ { panic("the pairs can stand") }
}
