// Judges the name's last run against the description's first numeral.
fn judged(text: Str, name_text: Str) -> Likelihood {
  name = names.cut(name_text)
  has_own_number(name, name.runs.size - 1, descriptions.parse(text).numerals[0])
}

test judged {
  "Chiller 2", "TT100"   => :likely
  "Chiller 100", "TT201" => :maybe
  "Chiller 2", "TT99"    => :no
  "Chiller 201", "TT201" => :no
  "Chiller 2", "TT1_201" => :no
}
