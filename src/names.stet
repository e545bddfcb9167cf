// Cuts a controller's name where its own spelling shows a break. Cutting a run such as SWT any
// further takes a description to compare it with, and is done in reading.stet.
import unicode

// A run of letters or of digits, at these bytes of `Name.spaced`.
pub data Run { start: Size, end: Size, number: Int? }

// `spaced` has the runs in lower case, with one space between them, as in "b 1 ch 02 swt".
pub data Name { spaced: Text, runs: List<Run> }

type Class = digit | upper | lower | separator

fn classify(char: Char) -> Class {
  if char.is_digit() { return :digit }
  if not unicode.is_letter(char) { return :separator }
  if unicode.lower_char(char) == char { :lower } else { :upper }
}

// Says whether a run starts at the middle one of three characters.
table starts_run(before: Class, at: Class, after: Class) -> Bool {
  :digit           | :digit | _      => false
  :upper or :lower | :lower | _      => false
  :upper           | :upper | :lower => true  // CHWPump
  :upper           | :upper | _      => false
  _                | _      | _      => true
}

// Joins each stretch of parts that spells one of these, as the D and the P of dP do.
fn join_parts(parts: [Text], unbroken: Set<Text>) -> List<Text> {
  if unbroken.is_empty() { return parts }
  var joined = List<Text>(), start = 0
  while start < parts.size {
    var end = start + 1, letters = copy parts[start]
    for last in start + 1..parts.size {
      letters.add(parts[last])
      if unbroken.has(letters) { end = last + 1 }
    }

    joined.push(parts[start..end].join(""))
    start = end
  }

  joined
}

// `unbroken` has letters in lower case, which a change of case isn't to cut apart.
pub fn cut(text: Str, unbroken: Set<Text> = Set()) -> Name {
  chars = text.char_list()
  classes = chars.map(classify)
  var touching = List<List<Text>>()  // the parts between one separator and the next
  for at, class in classes {
    if class == :separator { continue }
    before = classes.get(at - 1) else :separator
    if before == :separator { touching.push([]) }
    edit last = touching[touching.size - 1]
    if starts_run(before, class, classes.get(at + 1) else :separator) { last.push("") }
    last[last.size - 1].push_char(unicode.lower_char(chars[at]))
  }

  parts = touching.flat_map(each => join_parts(each, unbroken))
  var runs = List<Run>(), start = 0
  for part in parts {
    // Digits that are too many for an Int are a serial number, and are compared as text.
    runs.push(Run { start, end: start + part.size, number: part.to_int() })
    start += part.size + 1
  }

  Name { spaced: parts.join(" "), runs }
}

pub fn Name.run_text(self, run: Size) -> Str { @spaced[@runs[run].start..@runs[run].end] }

// Returns the letters just before a run, such as the "ch" of CH02, or "" if there are none.
pub fn Name.stem(self, run: Size) -> Str {
  if run > 0 and @runs[run - 1].number is none { @run_text(run - 1) } else { "" }
}

// Returns the run of digits that directly follows this byte position, if there is one.
pub fn Name.number_after(self, end: Size) -> Size? {
  @runs.find_where(run => run.start == end + 1 and run.number is not none)
}

// Returns the runs of letters that come anywhere after this run.
pub fn Name.letters_after(self, run: Size) -> List<Run> {
  @runs[run + 1..].filter(each => each.number is none)
}

pub fn Name.number(self, run: Size) -> Int { @runs[run].number else panic("the run is a number") }
