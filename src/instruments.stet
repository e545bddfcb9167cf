// Tells an instrument's own number, such as the 201 of TT201, from a machine's.
import ./descriptions { Numeral }
import ./names { Name }

// Instruments are numbered from here up.
const first_loop_number = 100

pub type Likelihood = no | maybe | likely

// Says whether this run has an instrument's number in place of the numeral's. That's less likely if
// the schedule numbers its machines as high.
pub fn has_own_number(name: Name, run: Size, numeral: Numeral) -> Likelihood {
  value = name.number(run)
  if name.stem(run).is_empty() or value < first_loop_number or value == numeral.value { return :no }
  if numeral.value < first_loop_number { :likely } else { :maybe }
}
