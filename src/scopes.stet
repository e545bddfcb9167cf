// Says how much a settled name's number shows of the installer's numbering.
import ./anchors
import ./comparing { Comparison }
import ./descriptions { Numeral }
import ./instruments

pub type Scope =
  | sensor   // it's the sensor's own, and shows nothing
  | machine  // it holds for this machine alone
  | family   // it may show an offset

// What a name has for the machine, where its number follows other letters.
type Naming = spelled | unspelled | nothing

// Says whether the number differs from the schedule's for no known reason, and follows letters that
// aren't the machine's, as the 17 of TT17 and of CH_FLW17 do.
fn is_out_of_place(comparison: Comparison, at: Size, run: Size) -> Bool {
  numeral = comparison.description.numerals[at]
  comparison.numbers.checks[at].verdict is :unequal | :unknown
    and comparison.name.number(run) != numeral.value
    and anchors.find(numeral, comparison.name, comparison.reading) is none
    and not comparison.has_unread_stem(run)
}

fn naming(comparison: Comparison, numeral: Numeral, run: Size) -> Naming {
  Comparison { description, name, reading, .. } = comparison
  if anchors.letters_apart(numeral, description, name, reading) is not none { return :spelled }

  // Letters that are left over may be the machine's, unless the number is between other letters.
  is_between = not name.stem(run).is_empty() and not name.letters_after(run).is_empty()
  is_machine_unread = reading.unread_words.any(word => numeral.has_word(word))
  has_spare_letters = reading.unread_letters.any(((_, end)) => name.number_after(end) is none)
  if is_machine_unread and has_spare_letters and not is_between { :unspelled } else { :nothing }
}

// `is_shared` says that the number isn't tied to one function's letters.
table out_of_place_scope(named: Naming, is_instrument: Bool, is_shared: Bool) -> Scope {
  :spelled   | false | _    => :family   // CH_FLW17
  :spelled   | true  | true => :machine  // CH_TT201, beside CH_FT201
  :unspelled | false | true => :machine  // EQ_FLW17, beside EQ_KW17
  _          | _     | _    => :sensor   // TT17
}

// Returns the scope of the number that the name has for this numeral.
pub fn find(comparison: Comparison, at: Size) -> Scope {
  check = comparison.numbers.checks[at]
  run = check.partner else return :family
  if not is_out_of_place(comparison, at, run) { return :family }
  numeral = comparison.description.numerals[at]
  out_of_place_scope(
    naming(comparison, numeral, run),
    is_instrument: instruments.has_own_number(comparison.name, run, numeral) == :likely,
    is_shared: check.is_recurring or comparison.name.stem(run).is_empty(),
  )
}
