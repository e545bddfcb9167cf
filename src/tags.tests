import random
import ./glossary { Lesson }
import ./points { Point }
import ./samples { outcome, settled, solved, unpaired }
import ./sites

fn is_paired_by_tag(id: Str, name: Str, facts: Str = "") -> Bool {
  settled(["{id}: Flow"], [name], 0, facts).pairs.any(pair => pair.basis == :tagged)
}

test "case, spaces, hyphens, underscores and full stops are ignored in both, and nothing else" {
  id = each("TT-101", "tt101", "T.T_1 01", "TT\u{a0}101", "TT\u{2011}101")
  expect is_paired_by_tag(id, each("tt101", "TT_101", "-T T.1--01_"))
  expect not is_paired_by_tag(id, each("TT0101", "TT101A", "AI_TT101", "TT/101", "TT10", "T101"))
}

// Writes TT1111, with the separator after each of the first three digits whose bit is set.
fn split_by(bits: Int, separator: Str) -> Text {
  "TT" + [1, 2, 4].map(bit => if bits / bit % 2 == 1 { "1{separator}" } else { "1" }).join("") + "1"
}

test "digits are split in the same places, by any separators, unless one has them unsplit" {
  (in_id, in_name) = each(("-", "-"), ("-", "_"), (".", " - "), ("\u{a0}", "\u{2011}"))
  site = each("", "B1_")
  for planned in 0..8 {
    for listed in 0..8 {
      is_tag =
        is_paired_by_tag(split_by(planned, in_id), site + split_by(listed, in_name), "site,B1,")
      expect (planned, listed, is_tag)
        == (planned, listed, planned == listed or planned * listed == 0)
    }
  }
}

test "an id needs both a letter and a digit" {
  id = each("7", "OAT", "1-01", "#7", "-")
  expect not is_paired_by_tag(id, id)
  expect is_paired_by_tag("Ä-1", "ä1") and is_paired_by_tag("7/a", "7/A")
}

test "a name is the tag with or without a site code that's named" {
  expect is_paired_by_tag(each("TT-101", "B1-TT-101"), "b1_TT101", "site,B1,")
  expect not is_paired_by_tag("TT-101", each("B2_TT101", "B1B1TT101"), "site,B1,")
  expect not is_paired_by_tag("B1-TT-101", "TT101", "site,B1,")
  expect not is_paired_by_tag("2-T", "B12T", "site,B1,")
}

test "a name goes to the point whose tag it is, and not to one that it spells" {
  expect outcome(settled(["A: Pump 1", "P-1: Discharge pressure"], ["P1"]))
    == ["P-1 = P1", "A: missing"]
}

test "a confirmed pair stands against a tag, and stays confirmed if it is one" {
  expect outcome(settled(["TT-101: Supply temp"], ["ST", "TT101"], 1)) == []
  expect outcome(settled(["A: Flow", "TT-101: Supply temp"], ["TT101", "ST"], 1)) == ["TT-101 = ST"]
  result = settled(["CH1-F: Chiller 1 flow", "B: Chiller 2 flow"], ["CH1_F", "CH2_F"], 1)
  expect result.pairs.map(pair => pair.basis) == [:confirmed, :deduced(1)]
}

test "a tag that's rejected, or whose kind or units are wrong, leaves the point to its description" {
  (name, facts) = each(("TT101|psi", ""), ("TT101|F|AO", ""), ("TT101|F", "not,TT101,TT-101"))
  expect outcome(settled(["TT-101: Supply temp|F"], [name, "ST|F"], 0, facts)) == ["TT-101 = ST"]
}

test "a tag whose kind or units are uncertain waits for a fact, and keeps other names off" {
  name = each("TT101|F|AV", "TT101")
  expect outcome(settled(["TT-101: Supply temp|F"], [name, "ST|F"])) == ["TT-101: unsure_fit TT101"]
  expect outcome(settled(["TT-101: Supply temp|F"], [name, "ST|F"], 0, "kind,TT*,AI\nunits,TT*,F"))
    == ["TT-101 = TT101"]
}

test "of two tags, neither is picked, nor is anything else, and both are candidates" {
  expect outcome(settled(["TT-101: Supply temp"], ["TT101", each("TT_101", "TT_101||AV"), "ST"]))
    == ["TT-101: ambiguous TT101 TT_101"]
  expect outcome(settled(["P-1: Pump 1", "P1: Fan", "A: Pressure 1"], ["P1"]))
    == ["P-1: ambiguous P1", "P1: ambiguous P1", "A: ambiguous P1"]
  expect outcome(settled(["P-1: Pump 1", "B1-P-1: Fan"], ["P1", "B1P1"], 0, "site,B1,"))
    == ["P-1: ambiguous P1 B1P1", "B1-P-1: ambiguous B1P1"]
}

test "a point whose tag has the wrong kind or units is in doubt, whatever its number" {
  schedule = ["A: Chiller 1 supply temp|F", "TT-201: Chiller 2 supply temp|F"]
  tag = each("TT201|psi", "TT201|F|AO")
  expect outcome(settled(schedule, ["CH1ST|F", tag], 1)) == ["TT-201: clash TT201"]
  expect outcome(settled(schedule, ["CH1ST|F", "CH2ST|gpm", tag], 1))
    == ["TT-201: clash TT201 CH2ST"]
  expect outcome(settled(schedule, ["CH1ST|F", "CH2ST|F", "CH02ST|F", tag], 1))
    == ["TT-201: ambiguous CH2ST CH02ST"]
}

test "a tag that's rejected or taken puts nothing in doubt" {
  expect outcome(settled(["TT-101: Fan"], ["TT101"], 0, "not,TT101,TT-101")) == ["TT-101: missing"]
  expect outcome(settled(["A: Flow", "TT-101: Fan"], ["TT101"], 1)) == ["TT-101: missing"]
}

test "a tag has no rival in one that's rejected, confirmed elsewhere or of the wrong kind" {
  (twin, confirmed, facts) =
    each(("TT_101", 0, "not,TT_101,TT-101"), ("TT_101", 1, ""), ("TT_101||AO", 0, ""))
  expect outcome(settled(["A: Flow", "TT-101: Temp"], [twin, "TT101"], confirmed, facts))[0]
    == "TT-101 = TT101"
}

test "a tag teaches nothing, even if it spells its description" {
  result = settled(["CH1-F: Chiller 1 flow", "CH2-F: Chiller 2 flow"], ["CH1_F", "CH2_F"])
  expect result.pairs.map(pair => pair.basis) == [:tagged, :tagged] and result.entries == []
}

test "a tag doesn't show how its machine is numbered, so the other sensors stay in doubt" {
  tag = each("FT201", "CH201_FLW")
  schedule = ["A: Chiller 1 status", "B: Chiller 2 status", "{tag}: Chiller 2 flow|gpm"]
  expect outcome(settled(schedule, ["CH101_STS", "CH201_STS", "{tag}|gpm"], 1))
    == ["{tag} = {tag}", "B: numbering CH201_STS"]
}

test "points that are named by their tags are all paired, and the rest teach the truth" {
  set_time_limit(120s)
  for seed in 0..100 {
    site = sites.made_up(seed, 4)
    var plant = copy site.plant, tagged = List<Link>()
    for point, edit planned in plant.schedule {
      true_name = site.true_names.get(planned.id) else continue
      name = plant.controller.find_where(each => each.id == true_name) else panic("it's listed")
      if point % 3 > 0 or site.confirmed.has(Link { point, name }) { continue }
      planned.id = "XT-{100 + point}"
      plant.controller[name].id = "xt_{100 + point}"
      plant.controller[name].text = "xt_{100 + point}"
      tagged.push(Link { point, name })
    }

    result = solved(plant, site.confirmed)
    expect result.pairs.filter(pair => pair.basis == :tagged).map(pair => pair.link) == tagged
    for pair in result.pairs.filter(each => each.basis != :tagged) {
      expect site.true_names.get(plant.schedule[pair.link.point].id)
        == plant.controller[pair.link.name].id
    }

    for entry in result.entries {
      expect site.installer.agrees_with(entry.lesson)
      expect entry.cites.all(cite => not tagged.has(result.pairs[cite].link))
    }
  }
}

// Says whether a name is an id's tag, by the rule in README.md, where the only site code is B1.
fn is_slowly_tag(id: Str, name: Str) -> Bool {
  wanted = bare(id)
  rest = name.upper_ascii().strip_prefix("B1").map(text => copy text) else ""
  wanted.bytes.any(byte => byte.is_letter())
    and wanted.bytes.any(byte => byte.is_digit())
    and (is_written_alike(id, name) or (is_written_alike(id, rest) and not rest.starts_with("1")))
}

fn is_written_alike(id: Str, name: Str) -> Bool {
  bare(id) == bare(name)
    and (splits(id).is_empty() or splits(name).is_empty() or splits(id) == splits(name))
}

// Returns all that comes before each place where separators stand between two digits.
fn splits(text: Str) -> Set<Text> {
  var found = Set<Text>()
  for at, byte in text.bytes {
    before = bare(text[..at])
    if " -_.".has(byte)
        and before.bytes.last() is some('0'..='9')
        and bare(text[at..]).get(0) is some('0'..='9') {
      found.add(before)
    }
  }

  found
}

fn bare(text: Str) -> Text {
  text.upper_ascii().replace(" ", "").replace("-", "").replace("_", "").replace(".", "")
}

// Few enough spellings that tags are often tied, and often read as a description too.
fn crowded(edit rng: random.Rng) -> List<Point> {
  var listed = List<Point>()
  for _ in 0..rng.below(6) {
    parts = [
      ["", "", "B1", "b1_"],
      ["P", "p-", "T.", ""],
      ["1", " 1", "2", "", "1-11", "11.1", "111"],
    ]
    id = parts.map(choices => choices[rng.below(choices.size)]).join("")
    row = ["Pump 1", "Pump 2", "Temp 1"][rng.below(3)]
      + ["|F", "|F", "|F", "|psi", "|F|AO", "|F|AV"][rng.below(6)]
    if listed.all(point => point.id != id) { listed.push(Point { ..samples.point(row), id }) }
  }

  listed
}

test "tags are paired or offered just as a slow model says" {
  set_time_limit(120s)
  var paired = 0, offered = 0
  for seed in 0..10000 {
    var rng = random.new(seed)
    plant = Plant { schedule: crowded(edit rng), controller: crowded(edit rng) }
    links = List.filled_by(25, at => Link { point: at / 5, name: at % 5 }).filter(link => {
      plant.has(link)
        and plant.fit(link) != :incompatible
        and is_slowly_tag(plant.schedule[link.point].id, plant.controller[link.name].id)
    })

    result = solved(plant, [], "site,B1,")
    left = unpaired(result)
    expect result.pairs.all(pair => (pair.basis == :tagged) == links.has(pair.link))
    for link in links {
      rivals = links.filter(other => other.point == link.point or other.name == link.name)
      if rivals == [link] and plant.fit(link) == :compatible {
        expect result.pairs.any(pair => pair.link == link)
        paired += 1
      } else {
        expect result.is_name_open(link.name)
        expect left.any(
          each => each.point == link.point and each.reason != :missing and each.names.has(link.name)
        )
        offered += 1
      }
    }
  }

  expect paired > 300 and offered > 300
}

// Settles a few pumps, along with sensors whose names are these tags. Returns all that's said of
// the pumps.
fn pumps_beside(tags: [Text], seed: Int) -> (List<Text>, List<Lesson>) {
  var rng = random.new(seed), schedule = List<Text>(), controller = List<Text>()
  (machine, letters) = [("Pump ", "P"), ("CHWP-", "CP"), ("B-", "B1BLR")][rng.below(3)]
  shift = [0, 0, -1, 1, 10][rng.below(5)]
  confirmed = rng.below(2)
  for number in 1..=3 {
    fate = if number == 1 and confirmed > 0 { 2 } else { rng.below(4) }
    if fate != 0 { schedule.push("X{number}: {machine}{number} status") }
    if fate != 1 { controller.push("{letters}{number + shift}_STS") }
  }

  if rng.below(2) == 0 { schedule.push("Y: CWP-1 flow|gpm") }
  for tag in tags {
    schedule.push("{tag}: Header pressure|psi")
    controller.push("{tag}|psi")
  }

  result = settled(schedule, controller, confirmed)
  expect result.pairs.count(pair => pair.basis == :tagged) == tags.size
  (outcome(result)[tags.size..].map(line => copy line), result.entries.map(entry => entry.lesson))
}

test "whatever letters and numbers the paired tags have, the rest is matched as if they weren't there" {
  set_time_limit(120s)
  letters = each("P", "CP", "CWP", "B", "B1BLR")
  numbers: List<Int> = each([0], [1], [2], [4], [11], [1, 2], [0, 1, 2, 3, 4])
  for seed in 0..200 {
    tags = numbers.map(number => "{letters}{number}")
    expect (seed, pumps_beside(tags, seed)) == (seed, pumps_beside([], seed))
  }
}
