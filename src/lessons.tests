// Checks what's learned from made-up names that give the machine, its number and then the function.
import random
import ./glossary { Lesson }
import ./samples

// What a schedule may call a machine, and then the ways that an installer might write it.
const machines: List<Str> = [
  "CH;CH CHL CHLR CUPCH EQ",
  "P;P PMP PUMP",
  "CT;CT CTW CTWR TWR",
  "T;T TK TWR",
  "HX;HX HEX PHE",
  "chiller;C CH CHL CHLR CUPCH EQ",
  "cooling tower;CT TWR EQ",
  "condenser pump;CP CDP P",
]

// Each function, and then the ways to write it. Some leave out a word, add one or use another.
const functions: List<Str> = [
  "condenser water flow;C_W_FLW CW_F CD_W_GPM C_FLW",
  "chilled water supply temperature;CH_W_S_T CHW_ST CHL_W_SUP_TEMP S_W_T",
  "condenser water return temperature;C_W_R_T CW_RET_T CW_T CW_ENT_T",
  "supply temperature;S_T S_W_T CHW_S_T CW_S_T L_W_T",
  "discharge pressure;D_P DIS_PSI P HEAD",
  "basin temperature;BSN_T B_T BSN",
  "condenser temperature;C_T CND_TMP",
  "current;C CUR AMPS",
  "power;P PWR KW",
  "run status;R_S RUN STS",
]

// A part of a point, as each list has it.
type Part { words: Text, letters: Text }

fn draw(rows: [Str], edit rng: random.Rng) -> Part {
  (words, some(rest)) = rows[rng.below(rows.size)].cut(';') else panic("a row has spellings")
  spellings = rest.words().list()
  Part { words, letters: spellings[rng.below(spellings.size)] }
}

// Says whether both the words and the letters come from this part. Water goes with either.
fn Part.has(self, letters: Str, words: [Text]) -> Bool {
  @letters.lower_ascii().replace("_", "").contains(letters.replace(" ", ""))
    and words.all(word => word == "water" or @words.lower_ascii().words().has(word))
}

// The CW of TWR1_CW_S_T spells nothing in "supply temperature", but does spell "cooling". No rule
// could tell that from the CW of P1_CW_STS, nor EQ1_CHW_S_T from B1_CH_SWT, where B1 is a site.
fn is_beyond_the_rule(machine: Part, function: Part) -> Bool {
  function.words == "supply temperature"
    and function.letters.starts_with("C")
    and (machine.words.has(' ') or machine.letters == "EQ")
}

// Returns the glossary from one point on each of a few machines, with the first `confirmed` ones
// confirmed. If that's none, whatever is learned comes from the rounds.
fn learned(machine: Part, function: Part, confirmed: Size, edit rng: random.Rng) -> List<Lesson> {
  site = if confirmed == 0 { "" } else { ["", "N7", "N7."][rng.below(3)] }
  gap = ["", "_"][rng.below(2)]
  is_machine_last = rng.below(4) == 0
  var schedule = List<Text>(), controller = List<Text>()
  for number in 1..=rng.between(1, 3) {
    schedule.push(
      if is_machine_last {
        "{function.words} of {machine.words} {number}"
      } else {
        "{machine.words}-{number} {function.words}"
      }
    )

    controller.push("{site}{machine.letters}{number}{gap}{function.letters.replace("_", gap)}")
  }

  ledger = samples.settled(schedule, controller, confirmed)
  ledger.entries.map(entry => entry.lesson)
}

test "the machine's letters and the function's are never taught as each other" {
  confirmed = each(1, 0)
  for seed in 0..3000 {
    var rng = random.new(seed)
    machine = draw(machines, edit rng)
    function = draw(functions, edit rng)
    if is_beyond_the_rule(machine, function) { continue }
    lessons = learned(machine, function, confirmed, edit rng)
    mixed = lessons.filter(
      lesson => lesson is :abbreviation(letters, words)
        and not function.has(letters, words)
        and not machine.has(letters, words)
    )
    expect (machine, function, mixed) == (machine, function, [])

    // A machine that's one word is learned whole, unless the name has that very word.
    word = machine.words.lower_ascii()
    letters = machine.letters.lower_ascii()
    if lessons.is_empty() or word.has(' ') { continue }
    taught = lessons.filter(lesson => lesson is :abbreviation(_, words) and words.has(word))
    expected: List<Lesson> = if letters == word { [] } else { [:abbreviation(letters, [word])] }
    expect (machine, function, taught) == (machine, function, expected)
  }
}
