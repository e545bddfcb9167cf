import ./samples { explained, settled }

// Chiller 1's supply temperature is confirmed, and there's one more point.
fn plant_with(point: Str, names: [Str]) -> Ledger {
  settled(["Chiller 1 supply temp|F", point], ["CH1ST|F"] + names, 1)
}

test "a sensor is missing when no name could be it" {
  expect explained(plant_with("Chiller 2 supply temp|F", [])) == "missing"
  expect explained(plant_with("Chiller 2 supply temp|F", ["CH01ST|F", "CH2OP|psi"])) == "missing"
  expect explained(plant_with("Chiller 1 return temp|F", ["CH3RT|F", "CH1OP|psi"])) == "missing"
}

test "a name that says something else doesn't hide a missing sensor, but is mentioned" {
  expect explained(plant_with("Chiller 2 supply temp|F", ["X|F", "CH2OILT|F"]))
    == "missing CH2OILT X"
}

test "a sensor that may be there isn't called missing" {
  expect explained(plant_with("Chiller 2 supply temp|F", ["CH2ST|F", "CH02ST|F", "CH2T|F"]))
    == "ambiguous CH2ST CH02ST"
  expect explained(plant_with("Chiller 2 supply temp|F", [each("CH2ST", "CH2ST|F|AV")]))
    == "unsure_fit CH2ST"
  expect explained(plant_with("Chiller 2 supply temp|F", [each("CH2ST|psi", "CH2ST|F|AO")]))
    == "clash CH2ST"
  expect explained(plant_with("Chiller 2 supply temp|F", ["CH3ST|F", "CH2OP|psi"]))
    == "numbering CH3ST"
  expect explained(plant_with("Tower 1 temp|F", ["TWR7T|F"])) == "numbering TWR7T"
  expect explained(plant_with("Chiller 2 supply temp|F", ["B2CH2ST|F"])) == "partial B2CH2ST"
  expect explained(plant_with("Chiller 2 return temp|F", ["CH2EWT|F"])) == "partial CH2EWT"
  expect explained(plant_with("Chiller 2 main supply temp|F", ["CH2ST|F"])) == "partial CH2ST"
}

test "the likeliest candidate comes first" {
  expect explained(plant_with("Chiller 2 supply temp|F", ["CH2T|F", "CH2STXY|F", "CH2STX|F"]))
    == "partial CH2STX CH2STXY CH2T"
}
