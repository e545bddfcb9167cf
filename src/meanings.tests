// Checks that the meanings that the engineer gives are used as learned ones are.
import ./glossary { Lesson }
import ./ledger { Ledger }
import ./samples { outcome, settled, solved, unpaired }
import ./sites

fn learned(result: Ledger) -> List<Text> {
  result.entries.filter_map(entry => {
    :abbreviation(letters, words) = entry.lesson else return none
    if entry.cites.is_empty() { none } else { "{letters}={words.join("+")}" }
  })
}

test "a meaning is used from the first round, with nothing confirmed" {
  result = settled(["Chiller 1 current"], ["EQ1_I"], 0, "means,I,Current\nMEANS,eq,chiller")
  expect outcome(result) == ["Chiller 1 current = EQ1_I"]
  expect result.pairs[0].basis == :deduced(1) and result.pairs[0].relies_on == [0, 1]
}

test "a meaning is used in reading a confirmed pair" {
  schedule = ["Chiller 1 supply temperature", "Chiller 1 return temperature"]
  result = settled(schedule, ["CH1LWT", "CH1EWT"], 1, "means,L,supply\nmeans,E,return")
  expect learned(result) == ["ch=chiller", "w=water", "t=temperature"]
  expect outcome(result) == ["Chiller 1 return temperature = CH1EWT"]
}

test "a confirmed pair may teach other letters for the word, and other words for the letters" {
  result = settled(
    ["Chiller 1 supply temperature", "Chiller 2 supply temperature"],
    ["CH1_SWT", "CH2_LVG_T"],
    1,
    "means,LVG,supply\nmeans,T,tower",
  )
  expect learned(result) == ["ch=chiller", "s=supply", "w=water", "t=temperature"]
  expect outcome(result) == ["Chiller 2 supply temperature = CH2_LVG_T"]
}

test "letters may be given two meanings, and a word two sets of letters" {
  rows = "means,X,fan\nmeans,X,humidity\nmeans,Q,fan"
  expect outcome(
    settled(
      ["East fan|Hz", "East humidity|%rh", "West fan|Hz"],
      ["EAST_X|Hz", "EAST_X_|%rh", "WEST_Q|Hz"],
      0,
      rows,
    )
  ) == ["East fan = EAST_X", "East humidity = EAST_X_", "West fan = WEST_Q"]
  expect outcome(settled(["East fan", "East humidity"], ["EAST_X"], 0, rows))
    == ["East fan: ambiguous EAST_X", "East humidity: ambiguous EAST_X"]
}

test "where a name has the given letters, a second abbreviation is guessed only of three or more" {
  (letters, other) = each(
    ("LVG", "LVG"),
    ("lvg", "Hx_Lvg_Pr"),
    ("LVG", "XlVgX"),
    ("LVG", "SALVG1_X"),
    ("ΠΡΟΣ", "προς"),
    ("GİR", "GİR"),
  )
  rows = "means,{letters},supply\nsite,SALVG1,"
  expect outcome(settled(["Supply fan"], ["SUP_FAN", "{other}|psi"], 0, rows))
    == ["Supply fan = SUP_FAN"]
  expect outcome(settled(["Supply fan"], ["S_FAN", "{other}|psi"], 0, rows))
    == ["Supply fan: ambiguous S_FAN"]
}

test "given letters that no name has in a row hold back no guess, and stay in the glossary" {
  name = each("S_FAN", "SUP_FAN")
  other = each("L_VG", "LV1G", "LV", "GVL")
  result = settled(["Supply fan"], [name, "{other}|psi", "G|psi"], 0, "means,LVG,supply")
  expect outcome(result) == ["Supply fan = {name}"]
  expect result.entries[0].lesson == :abbreviation("lvg", ["supply"])
    and result.entries[0].cites.is_empty()
}

test "a word's other abbreviation, given or learned, still holds back a short guess" {
  (confirmed, rows) = each((0, "means,SUP,supply"), (1, ""))
  result = settled(
    ["Supply flow|gpm", "Supply fan"],
    ["SUP_FLOW|gpm", "S_FAN"],
    confirmed,
    "means,LVG,supply\n{rows}",
  )
  expect outcome(result).last() == "Supply fan: ambiguous S_FAN"
}

test "meanings whose letters no name has change no pair, and nothing that's learned" (seed: u32) {
  set_time_limit(120s)
  site = sites.made_up(seed, each(4, 1, 0), sites.by_words)
  rows = site.installer.written.keys().map(word => "means,QZQ,{word}").join("\n")
  plain = solved(site.plant, site.confirmed)
  told = solved(site.plant, site.confirmed, rows)
  expect told.pairs.map(pair => (pair.link, copy pair.basis))
    == plain.pairs.map(pair => (pair.link, copy pair.basis))
  expect told.entries[told.plant.given.size..] == plain.entries
}

test "meanings whose letters no name has change no doubt or missing sensor" (seed: u32) {
  set_time_limit(120s)
  design = if seed % 2 == 0 { sites.by_words } else { sites.cold_store_by_initials }
  site = sites.made_up(seed, [5, 1, 0][seed % 3], design)
  rows =
    site.installer.written.keys().map(word => "means,QZQ,{word}\nmeans,ZQZ,{word} side").join("\n")
  plain = solved(site.plant, site.confirmed)
  told = solved(site.plant, site.confirmed, rows)
  expect unpaired(told) == unpaired(plain)
}

test "a meaning doesn't hide that pump A's name could be read as pump B's" {
  result = settled(
    ["Pump A status", "Pump B status", "Pump A flow|gpm"],
    ["P1_RUN", "P2_RUN", "P2_FLW|gpm"],
    2,
    "means,RUN,status",
  )
  expect result.pairs.size == 2
}

test "a meaning is used in finding the order of two numbers" {
  result = settled(
    ["Compressor 2 of chiller 1 current", "Compressor 1 of chiller 2 current"],
    ["IC1C2", "IC2C1"],
    1,
    "means,I,current",
  )
  expect outcome(result) == ["Compressor 1 of chiller 2 current = IC2C1"]
}

test "true meanings lose no pair and lead to no false entry, and none is learned again" {
  set_time_limit(120s)
  design = each(sites.by_words, sites.heating_plant)
  step = each(1, 3)
  for seed in 0..50 {
    site = sites.made_up(seed, 5, design)
    habits = site.installer.written.entry_list()
    told = List.filled_by(habits.size / step, at => habits[at * step])
    rows = told.map(habit => "means,{habit.value},{habit.key}").join("\n")
    given = told.map(habit => Lesson.abbreviation(habit.value.lower_ascii(), [habit.key]))
    result = solved(site.plant, site.confirmed, rows)
    expect result.entries[..given.size].map(entry => entry.lesson) == given
    for entry in result.entries[given.size..] {
      expect not given.has(entry.lesson) and not entry.cites.is_empty()
      expect (seed, entry.lesson, site.installer.agrees_with(entry.lesson))
        == (seed, entry.lesson, true)
    }

    for at, point in site.plant.schedule {
      name = result.pairs
        .first_where(pair => pair.link.point == at)
        .map(pair => site.plant.controller[pair.link.name].id)
      expect (seed, point.id, name) == (seed, point.id, copy site.true_names.get(point.id))
    }
  }
}

test "given letters are found whatever their case in the name" {
  name = each("P1_ONOFF", "P1_OnOff", "p1onOFF")
  expect outcome(settled(["Pump 1 status"], [name], 0, "means,{each("OnOff", "onoff")},status"))
    == ["Pump 1 status = {name}"]
  expect outcome(settled(["Fan"], ["Lüfter"], 0, "means,LÜFTER,fan")) == ["Fan = Lüfter"]
}
