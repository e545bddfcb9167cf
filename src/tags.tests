import ./ledger { Ledger }
import ./points { Point }
import ./samples { outcome, solved }
import ./sites

// Each point is "id: " and then a row as in samples.point. The first `confirmed` rows are pairs.
fn settled(schedule: [Str], controller: [Str], confirmed: Size = 0, facts: Str = "") -> Ledger {
  scheduled = schedule.map(row => {
    (id, some(rest)) = row.cut_text(": ") else panic("the test gives an id")
    Point { ..samples.point(rest), id }
  })

  plant = Plant { schedule: scheduled, controller: controller.map(samples.point) }
  solved(plant, List.filled_by(confirmed, at => Link { point: at, name: at }), facts)
}

fn is_paired_by_tag(id: Str, name: Str, facts: Str = "") -> Bool {
  settled(["{id}: Flow"], [name], 0, facts).pairs.any(pair => pair.basis == :tagged)
}

test "case, spaces, hyphens, underscores and full stops are ignored in both, and nothing else" {
  id = each("TT-101", "tt101", "T.T_1 01", "TT\u{a0}101", "TT\u{2011}101")
  expect is_paired_by_tag(id, each("tt101", "TT_101", "-T T.1--01_"))
  expect not is_paired_by_tag(id, each("TT0101", "TT101A", "AI_TT101", "TT/101", "TT10", "T101"))
}

test "an id needs both a letter and a digit" {
  id = each("7", "OAT", "1-01", "#7", "-")
  expect not is_paired_by_tag(id, id)
  expect is_paired_by_tag("Ä-1", "ä1") and is_paired_by_tag("7/a", "7/A")
}

test "a name is the tag with or without a site code that's named" {
  expect is_paired_by_tag(each("TT-101", "B1-TT-101"), "b1_TT101", "site,B1,")
  expect not is_paired_by_tag("TT-101", each("B2_TT101", "B1B1TT101"), "site,B1,")
  expect not is_paired_by_tag("B1-TT-101", "TT101", "site,B1,")
  expect not is_paired_by_tag("2-T", "B12T", "site,B1,")
}

test "a name goes to the point whose tag it is, and not to one that it spells" {
  expect outcome(settled(["A: Pump 1", "P-1: Discharge pressure"], ["P1"]))
    == ["P-1 = P1", "A: missing"]
}

test "a confirmed pair stands against a tag, and stays confirmed if it is one" {
  expect outcome(settled(["TT-101: Supply temp"], ["ST", "TT101"], 1)) == []
  expect outcome(settled(["A: Flow", "TT-101: Supply temp"], ["TT101", "ST"], 1)) == ["TT-101 = ST"]
  result = settled(["CH1-F: Chiller 1 flow", "B: Chiller 2 flow"], ["CH1_F", "CH2_F"], 1)
  expect result.pairs.map(pair => pair.basis) == [:confirmed, :deduced(1)]
}

test "a tag that's rejected, or whose kind or units are wrong, leaves the point to its description" {
  (name, facts) = each(("TT101|psi", ""), ("TT101|F|AO", ""), ("TT101|F", "not,TT101,TT-101"))
  expect outcome(settled(["TT-101: Supply temp|F"], [name, "ST|F"], 0, facts)) == ["TT-101 = ST"]
}

test "a tag whose kind or units are uncertain waits for a fact, and keeps other names off" {
  name = each("TT101|F|AV", "TT101")
  expect settled(["TT-101: Supply temp|F"], [name, "ST|F"]).pairs == []
  expect outcome(settled(["TT-101: Supply temp|F"], [name, "ST|F"], 0, "kind,TT*,AI\nunits,TT*,F"))
    == ["TT-101 = TT101"]
}

test "of two tags, neither is picked, and nor is anything else" {
  expect settled(["TT-101: Supply temp"], ["TT101", each("TT_101", "tt101||AV"), "ST"]).pairs == []
  expect settled(["P-1: Pump 1", "P1: Fan", "A: Pressure 1"], ["P1"]).pairs == []
  expect settled(["P-1: Pump 1", "B1-P-1: Fan"], ["P1", "B1P1"], 0, "site,B1,").pairs == []
}

test "a tag has no rival in one that's rejected, confirmed elsewhere or of the wrong kind" {
  (twin, confirmed, facts) =
    each(("TT_101", 0, "not,TT_101,TT-101"), ("TT_101", 1, ""), ("TT_101||AO", 0, ""))
  expect outcome(settled(["A: Flow", "TT-101: Temp"], [twin, "TT101"], confirmed, facts))[0]
    == "TT-101 = TT101"
}

test "a tag teaches nothing, even if it spells its description" {
  result = settled(["CH1-F: Chiller 1 flow", "CH2-F: Chiller 2 flow"], ["CH1_F", "CH2_F"])
  expect result.pairs.map(pair => pair.basis) == [:tagged, :tagged] and result.entries == []
}

test "points that are named by their tags are all paired, and the rest teach the truth" {
  set_time_limit(120s)
  for seed in 0..100 {
    site = sites.made_up(seed, 4)
    var plant = copy site.plant, tagged = List<Link>()
    for point, edit planned in plant.schedule {
      true_name = site.true_names.get(planned.id) else continue
      name = plant.controller.find_where(each => each.id == true_name) else panic("it's listed")
      if point % 3 > 0 or site.confirmed.has(Link { point, name }) { continue }
      planned.id = "XT-{100 + point}"
      plant.controller[name].id = "xt_{100 + point}"
      plant.controller[name].text = "xt_{100 + point}"
      tagged.push(Link { point, name })
    }

    result = solved(plant, site.confirmed)
    expect result.pairs.filter(pair => pair.basis == :tagged).map(pair => pair.link) == tagged
    for pair in result.pairs.filter(each => each.basis != :tagged) {
      expect site.true_names.get(plant.schedule[pair.link.point].id)
        == plant.controller[pair.link.name].id
    }

    for entry in result.entries {
      expect site.installer.agrees_with(entry.lesson)
      expect entry.cites.all(cite => not tagged.has(result.pairs[cite].link))
    }
  }
}
