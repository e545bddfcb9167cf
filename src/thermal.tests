// Checks that heat and electricity aren't taken for each other, however their units are spelled.
import ./samples { outcome, settled }
import ./units { Quantity }

fn is_built_on_ton_or_btu(unit: Str) -> Bool {
  unit.contains("ton") or unit.contains("btu") or unit is "tr" | "mbh"
}

// Returns every recognized unit of the same quantity as these, which may be confirmed against them.
fn units_like(unit: Str) -> List<Text> {
  Quantity.all
    .flat_map(quantity => quantity.spellings.words().map(word => copy word))
    .filter(other => units.fit(units.parse(unit), units.parse(other)) != :incompatible)
}

test "tons or Btu are paired with other units of their quantity only if they're confirmed" {
  spellings = units_like(each("kW", "kWh"))
  expect spellings.count(unit => is_built_on_ton_or_btu(unit)) >= 5
  for planned in spellings {
    for listed in spellings {
      result = settled(
        ["Chiller 1 load|{planned}", "Chiller 2 load|{planned}"],
        ["CH1_LOAD|{listed}", "CH2_LOAD|{listed}"],
        1,
      )
      expected: Text = if is_built_on_ton_or_btu(planned) == is_built_on_ton_or_btu(listed) {
        "Chiller 2 load = CH2_LOAD"
      } else {
        "Chiller 2 load: unsure_fit CH2_LOAD"
      }

      expect (planned, listed, outcome(result)) == (planned, listed, [expected])
    }
  }
}

test "of two names that are just their units, a point gets its own, and is in doubt over the other" {
  (word, electric, thermal) =
    each(("power", "KW HP WATTS", "TONS TR MBH BTUH"), ("energy", "KWH MJ", "TONHR BTU KBTU"))
  for a in electric.words() {
    for b in thermal.words() {
      for (own, other) in [(a, b), (b, a)] {
        point = "Chiller 1 {word}"
        schedule: List<Str> = ["Chiller 1 flow|gpm", "{point}|{own}"]
        controller: List<Str> = ["CH1_FLW|gpm", "CH1_{other}|{other}", "CH1_{own}|{own}"]
        expect outcome(settled(schedule, controller, 1)) == ["{point} = CH1_{own}"]
        expect outcome(settled(schedule, controller[..2], 1)) == ["{point}: unsure_fit CH1_{other}"]
      }
    }
  }
}
