import ./samples { made, settled, solved }

fn cited_for(ledger: Ledger, lesson: Lesson) -> List<Text> {
  entry = ledger.entries.first_where(each => each.lesson == lesson) else return []
  entry.cites.map(cite => ledger.plant.controller[ledger.pairs[cite].link.name].id)
}

test "one confirmed pair gives the offset for the rest" {
  ledger = settled(
    ["Chiller 1 supply temp", "Chiller 2 supply temp", "Chiller 3 supply temp"],
    ["B1CH02SWT", "B1CH03SWT", "B2CH04SWT"],
    1,
  )
  expect made(ledger) == ["Chiller 2 supply temp = B1CH03SWT deduced(1)"]
}

test "what one round teaches settles the next" {
  ledger = settled(
    [
      "Chiller 1 supply temp|F",
      "Chiller 1 return temp|F",
      "Chiller 2 return temp|F",
      "Chiller 2 oil temp|F",
    ],
    ["CH1ST|F", "CH1RT|F", "CH2RT|F", "CH2OT|F"],
    1,
  )
  expect made(ledger) == [
    "Chiller 1 return temp = CH1RT deduced(1)",
    "Chiller 2 return temp = CH2RT deduced(2)",
    "Chiller 2 oil temp = CH2OT deduced(3)",
  ]
  expect cited_for(ledger, :abbreviation("r", ["return"])) == ["CH1RT"]
  expect cited_for(ledger, :abbreviation("o", ["oil"])) == ["CH2OT"]
}

test "kinds and units tell look-alikes apart, even with nothing confirmed" {
  ledger = settled(
    ["Static pressure|psi", "Speed|%|AO", "Speed percent|%"],
    ["SP|%", "SP_|kPa", "SPD|%|AO"],
    0,
  )
  expect made(ledger) == [
    "Static pressure = SP_ deduced(1)",
    "Speed = SPD deduced(1)",
    "Speed percent = SP deduced(1)",
  ]
}

test "a perfect name isn't paired unless its kind and units are known to fit" {
  name = each("CH2ST|F|AO", "CH2ST|psi", "CH2ST|F|AV", "CH2ST")
  ledger = settled(["Chiller 1 supply temp|F", "Chiller 2 supply temp|F"], ["CH1ST|F", name], 1)
  expect made(ledger).is_empty()
}

test "a missing sensor isn't paired with an added one that happens to be left" {
  ledger = settled(["Chiller 1 supply temp", "Chiller 1 return temp"], ["CH1ST", "CH1OILT"], 1)
  expect made(ledger).is_empty()
}

test "two equally good names are both left" {
  ledger =
    settled(["Chiller 1 temp", "Chiller 2 temp"], ["CH1T", "CH2T", each("CH02_T", "CH02_T||AV")], 1)
  expect made(ledger).is_empty()
}

test "whole series that line up give an offset" {
  ledger = settled(["Tower 1 fan", "Tower 2 fan"], ["TWR12FAN", "TWR11FAN"], 0)
  expect made(ledger) == ["Tower 1 fan = TWR11FAN deduced(1)", "Tower 2 fan = TWR12FAN deduced(1)"]
  expect cited_for(ledger, :offset("tower", ["twr"], 10)) == ["TWR11FAN", "TWR12FAN"]
}

test "a confirmed pair that goes against two matching series gives no offset" {
  name = each("CH", "T")
  ledger = settled(
    ["Chiller 1 temp", "Chiller 2 temp", "Chiller 3 temp"],
    ["{name}2", "{name}1", "{name}3"],
    1,
  )
  expect made(ledger).is_empty()
}

test "two families of pumps may share one series" {
  ledger = settled(
    [
      "Chilled water pump 1 status",
      "Condenser water pump 1 status",
      "Chilled water pump 2 status",
      "Condenser water pump 2 status",
    ],
    ["P1STS", "P3STS", "P4STS", "P2STS"],
    2,
  )
  expect made(ledger) == [
    "Chilled water pump 2 status = P2STS deduced(1)",
    "Condenser water pump 2 status = P4STS deduced(1)",
  ]
}

test "a pair that's chosen for its spelling teaches nothing" {
  ledger = settled(
    ["Chiller 1 supply temp", "Chiller 1 return temp", "Chiller 1 oil temp"],
    ["CH1ST", "CH1OT", "CH1RT"],
    1,
  )
  expect made(ledger)
    == ["Chiller 1 return temp = CH1RT spelled", "Chiller 1 oil temp = CH1OT spelled"]
  expect ledger.pairs[1].basis == :spelled([:abbreviation("r", ["return"])])
  expect ledger.entries.all(entry => entry.cites == [0])
}

test "a longer spelling goes first, and leaves the shorter one no rival" {
  ledger = settled(["Chilled pump", "Condenser pump"], ["CP", "CHP"], 0)
  expect made(ledger) == ["Chilled pump = CHP spelled", "Condenser pump = CP spelled"]
}

test "a name that spells nothing else breaks a tie" {
  ledger = settled(["Chilled pump", "Condenser pump"], ["CDP", "CHP"], 0)
  expect made(ledger) == ["Chilled pump = CHP spelled", "Condenser pump = CDP spelled"]
}

test "a name that spells two points is left" {
  expect made(settled(["Chilled pump", "Condenser pump"], ["CP"], 0)).is_empty()
}

test "equal numbers are trusted only if the installer shifts none" {
  schedule = ["Chiller 1 temp", "Tower 1 fan", "Tower 2 fan"]
  expect made(settled(schedule, ["CH1T", "TWR1FAN"], 1)) == ["Tower 1 fan = TWR1FAN spelled"]
  expect made(settled(schedule, ["CH2T", "TWR1FAN"], 1)).is_empty()
}

test "equal numbers aren't trusted when the series begin differently" {
  expect made(settled(["Tower 1 fan", "Tower 2 fan"], ["TWR2FAN", "TWR3FAN"], 0)).is_empty()
}

test "numbers that happen to line up don't outweigh a better spelling" {
  ledger = settled(["Chilled pump 1", "Chilled pump 2"], ["CHLP2", "CHLP3", "CP11", "CP12"], 0)
  expect made(ledger).is_empty()
}

test "a short guess is dropped if other pairs spell its word another way" {
  ledger = settled(
    ["Chilled fan", "Chilled valve", "Chilled pump"],
    ["CH_FAN", "CH_VALVE", "C_PUMP", "X_FAN", "X_VALVE", "X_PUMP"],
    0,
  )
  expect made(ledger) == ["Chilled fan = CH_FAN spelled", "Chilled valve = CH_VALVE spelled"]
}

test "a guess doesn't win because two better names are tied" {
  ledger = settled(["Chiller 1 temp", "Chiller 2 temp"], ["CH1T", "CH2T", "CH02_T", "CH2_W_T"], 1)
  expect made(ledger).is_empty()
}

test "a guess that's dropped breaks no tie" {
  ledger = settled(
    ["Chilled fan", "Chilled valve", "Chilled pump", "Chemical pump"],
    ["CH_FAN", "CH_VALVE", "CD_PUMP", "CHP", "X_FAN", "X_VALVE"],
    0,
  )
  expect made(ledger) == ["Chilled fan = CH_FAN spelled", "Chilled valve = CH_VALVE spelled"]
}

test "a missing sensor doesn't take the name of another family's unscheduled one" {
  letters = each("CWP", "CP", "CH")
  ledger = settled(
    ["CHWP-1 status", "CWP-1 status", "CH-1 status", "CHWP-1 speed|%"],
    [
      "CHWP1_STS",
      "{if letters == "CH" { "CWP" } else { letters }}1_STS",
      "CH1_STS",
      "{letters}1_SPD|%",
    ],
    3,
  )
  expect made(ledger).is_empty()
}

test "letters that spell two families' initials are guessed only once the other has its own" {
  schedule = ["CHWP-1 speed|%", "CWP-1 status"]
  expect made(settled(schedule, ["CP1_SPD|%"], 0)).is_empty()
  expect made(settled(schedule, ["CP1_SPD|%", "CWP1_STS"], 0))
    == ["CWP-1 status = CWP1_STS deduced(1)", "CHWP-1 speed = CP1_SPD deduced(2)"]
}

test "letters that spell a word in the same place elsewhere teach nothing" {
  schedule = ["AHU 1 status", "AHU 1 filter fault|A", "AHU 2 fan fault|{each("A", "psi")}"]
  ledger = settled(schedule, ["AHU1_STS", "AHU1_F_FLT|A"], 1)
  is_rival = schedule[2].ends_with("A")
  basis = if is_rival { "spelled" } else { "deduced(1)" }
  expect made(ledger) == ["AHU 1 filter fault = AHU1_F_FLT {basis}"]
  expect cited_for(ledger, :abbreviation("f", ["filter"])).is_empty() == is_rival
}

test "empty lists give nothing" {
  expect made(solved(Plant { schedule: [], controller: [] }, [])).is_empty()
}

// Lists what's learned about letters from one confirmed pair.
fn abbreviations_from(text: Str, name: Str) -> Text {
  settled([text], [name], 1).entries
    .filter_map(entry => match entry.lesson {
      :abbreviation(letters, words) => "{letters}={words.join("+")}"
      :extra_letters(letters) => "{letters}="
      :omission(word) => "={word}"
      else => none
    })
    .join(" ")
}

test "the letters before a machine's number are the machine, and those after are the function" {
  expect abbreviations_from("CH-1 condenser water flow", "CHLR1_CW_FLW")
    == "c=condenser w=water flw=flow chlr=ch"
  expect abbreviations_from("CH-1 chilled water supply temperature", "CHLR1_CHWST")
    == "ch=chilled w=water s=supply t=temperature chlr=ch"
  expect abbreviations_from("Chiller 1 condenser water return temperature", "CUPCH01CWRT")
    == "c=condenser w=water r=return t=temperature cupch=chiller"
  expect abbreviations_from("P-1 discharge pressure", "PUMP1_DP") == "d=discharge p=pressure pump=p"
  expect abbreviations_from("CT-1 basin temperature", "TWR1_BSN_T")
    == "bsn=basin t=temperature twr=ct"
}

test "the sides hold though the name leaves out a word, or uses another" {
  expect abbreviations_from("CH-1 chilled water flow", "CHL1_FLW") == "flw=flow chl=ch =chilled"
  expect abbreviations_from("CT-1 supply temperature", "TWR1_LWT")
    == "twr=ct lwt=supply+temperature"
  expect abbreviations_from("Cooling tower 1 supply temperature", "TWR1_LWT")
    == "twr=tower lwt=supply+temperature =cooling"
  expect abbreviations_from("CH-1 evaporator flow", "CHLR1_CHW_FLW")
    == "flw=flow chlr=ch chw=evaporator"
}

test "the sides hold among other numbers" {
  expect abbreviations_from("CH-1 condenser flow", "B1CHLR02CFLW")
    == "c=condenser flw=flow b= chlr=ch"
  expect abbreviations_from("CT-1 cell 2 temperature", "TWR1_C2_T") == "c=cell t=temperature twr=ct"
  ledger =
    settled(["P-1 discharge pressure", "P-2 discharge pressure"], ["PUMP1_DP1", "PUMP2_DP1"], 1)
  expect cited_for(ledger, :abbreviation("pump", ["p"])) == ["PUMP1_DP1"]
  expect made(ledger) == ["P-2 discharge pressure = PUMP2_DP1 deduced(1)"]
}

test "letters before the number may be the function" {
  expect abbreviations_from("Chiller 1 supply temperature setpoint", "SWT1_SP")
    == "s=supply w=water t=temperature sp=setpoint =chiller"
  expect abbreviations_from("CT-1 fan speed command", "FAN1_SPD_CMD") == "spd=speed cmd=command =ct"
  expect abbreviations_from("Chiller 1 supply temperature", "LWT1_CH")
    == "ch=chiller lwt=supply+temperature"
  expect abbreviations_from("P-1 supply temperature", "LWT1_P") == "lwt=supply+temperature"
  expect abbreviations_from("Chiller 2 temperature", "TT201_T") == "tt=temperature"
}

test "letters that spell the machine and none of the function may be elsewhere" {
  expect abbreviations_from("Chiller 1 status", each("B1_CH_STS", "CH_B1_STS"))
    == "ch=chiller sts=status b="
  expect abbreviations_from("Condenser water pump 1 status", "P1_CW_STS")
    == "p=pump c=condenser w=water sts=status"
  ledger =
    settled(["Chiller 1 supply temp", "Chiller 1 return temp"], ["CH1_CHWST", "CH1_CHWRT"], 1)
  expect made(ledger) == ["Chiller 1 return temp = CH1_CHWRT deduced(1)"]
}

test "an unconfirmed name isn't paired by reading it across its number" {
  expect made(settled(["CH-1 chilled water flow"], ["CHL1_CHW_FLW"], 0)).is_empty()
}

test "machines that are confirmed as swapped aren't lined up under another wording" {
  flow = each("Chiller # flow|gpm", "Flow chiller #|gpm", "CH-# flow|gpm")
  flows = [flow.replace("#", "1"), flow.replace("#", "2")]
  ledger = settled(
    ["Supply temperature chiller 1|F", "Supply temperature chiller 2|F", flows[0], flows[1]],
    ["CH2_SWT|F", "CH1_SWT|F", "CH1_FLW|gpm", "CH2_FLW|gpm"],
    each(1, 2),
  )
  expect made(ledger).is_empty()
}

test "a meter's own number isn't taken for its chiller's" {
  schedule = [
    "Chiller 2 power|kW", "Chiller 2 status", "Chiller 1 flow|gpm", "Chiller 2 flow|gpm",
    "Chiller 3 flow|gpm",
  ]
  controller = ["MTR3_KW|kW", "CHLR2_STS", "CHLR1_FLW|gpm", "CHLR3_FLW|gpm"]
  expect made(settled(schedule, controller, each(1, 2))).is_empty()
}

test "a number that two confirmed machines share settles neither" {
  ledger = settled(
    ["Chiller 1 status", "Chiller 2 status", "Chiller 1 flow|gpm"],
    ["B1CH01STS", "B2CH01STS", "B2CH01FLW|gpm"],
    2,
  )
  expect made(ledger).is_empty()
}

test "pump A isn't given the sensor of the pump that's confirmed as B" {
  (a, b, first, second) = each(
    ("Pump A", "Pump B", "P1", "P2"),
    ("Pump 1", "Pump 2", "P_A", "P_B"),
    ("Pump 1A", "Pump 1B", "P1", "P2"),
    ("North chiller 1", "South chiller 1", "B1CH01", "B2CH01"),
  )
  ledger = settled(
    ["{a} status", "{b} status", "{a} flow|gpm"],
    ["{first}_STS", "{second}_STS", "{second}_FLW|gpm"],
    2,
  )
  expect made(ledger).is_empty()
}

test "a word that's often filler isn't dropped where it says which point is meant" {
  (point, own, other) = each(
    ("no flow alarm", "NO_FLW_ALM", "FLW_ALM"),
    ("on alarm", "ON_ALM", "ALM"),
    ("flow sensor alarm", "FLW_SENSOR_ALM", "FLW_ALM"),
  )
  ledger =
    settled(["Pump 1 flow alarm", "Pump 2 {point}"], ["P1_FLW_ALM", "P2_{own}", "P2_{other}"], 1)
  expect made(ledger) == ["Pump 2 {point} = P2_{own} deduced(1)"]
}

test "the site code B1 isn't taken for boiler B-1" {
  (first, second) = each((1, 2), (2, 1))
  ledger = settled(
    ["B-{first} supply temperature", "B-{second} supply temperature"],
    ["B1BLR0{first}SWT", "B1BLR0{second}SWT"],
    1,
  )
  expect made(ledger) == ["B-{second} supply temperature = B1BLR0{second}SWT deduced(1)"]
  expect cited_for(ledger, :abbreviation("blr", ["b"])) == ["B1BLR0{first}SWT"]
}

test "a confirmed pair is still read against a series that's too far off to be lined up" {
  schedule = ["Chiller 4 supply temp", "Chiller 5 supply temp", "Chiller 6 supply temp"]
  expect made(settled(schedule, ["ST1", "ST3", "ST2"], 1))
    == ["Chiller 5 supply temp = ST2 deduced(1)", "Chiller 6 supply temp = ST3 deduced(1)"]

  // These were more likely swapped than shifted.
  expect made(settled(schedule, ["CH2ST", "CH1ST", "CH3ST"], 1)).is_empty()
}
