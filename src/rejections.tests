// Checks that a rejected name has no bearing on its point, and stays free for the others.
import ./ledger { Ledger }
import ./points { Link, Plant, Point }
import ./samples { outcome, settled, solved, unpaired }
import ./sites

test "the name and the point both stay free for other pairs" {
  schedule = ["Chilled pump", "Condenser pump"]
  expect outcome(settled(schedule, ["CP"], 0, "not,CP,Chilled pump\nnot,CP,Chilled pump"))
    == ["Condenser pump = CP", "Chilled pump: missing"]
  expect outcome(settled(schedule, ["CP", "CDP"], 0, "not,CDP,Chilled pump"))
    == ["Condenser pump = CDP", "Chilled pump = CP"]
}

test "a rejected name is no candidate, however it reads" {
  name = each("CH2ST|F", "CH2ST|F|AV", "CH2ST|psi", "CH7ST|F", "B2CH2ST|F", "X|F")
  schedule = ["Chiller 1 supply temp|F", "Chiller 2 supply temp|F"]
  result = settled(schedule, ["CH1ST|F", name], 1, "not,{name.cut('|').0},Chiller 2 supply temp")
  expect outcome(result) == ["Chiller 2 supply temp: missing"]
}

test "a stray that's rejected for one machine is still a candidate for the next" {
  schedule = ["Chiller 1 flow", "Chiller 2 flow", "Chiller 3 flow"]
  controller = ["CH101_FLW", "CH201_FLW"]
  expect outcome(settled(schedule, controller, 1, "not,CH201_FLW,Chiller 2 flow"))
    == ["Chiller 2 flow: missing", "Chiller 3 flow: numbering CH201_FLW"]
  expect outcome(settled(schedule, controller, 1, "not,CH201_FLW,Chiller 3 flow"))
    == ["Chiller 2 flow: numbering CH201_FLW", "Chiller 3 flow: missing"]
}

test "letters are learned once their name is rejected for every point with the other word" {
  fans = each(["AHU 1 fan fault", "AHU 2 fan fault"], ["AHU 2 fan fault", "AHU 1 fan fault"])
  rejected = each(1, 2)
  rows = fans[..rejected].map(fan => "not,AHU1_F_FLT,{fan}").join("\n")
  schedule = ["AHU 1 status", "AHU 1 filter fault", fans[0], fans[1]]
  result = settled(schedule, ["AHU1_STS", "AHU1_F_FLT"], 1, rows)
  expect result.entries.any(entry => entry.lesson == :abbreviation("f", ["filter"]))
    == (rejected == 2)
}

test "rejecting pump A's name for pump B doesn't teach that names leave the letter out" {
  result = settled(
    ["Pump A status", "Pump B status", "Pump A flow|gpm"],
    ["P1_STS", "P2_STS", "P2_FLW|gpm"],
    2,
    "not,P1_STS,Pump B status\nnot,P2_STS,Pump A status",
  )
  expect result.pairs.size == 2
}

fn rejection(link: Link, plant: Plant) -> Text {
  "not,{plant.controller[link.name].id},{plant.schedule[link.point].id}"
}

// Returns the links that were made unasked, and those that are offered.
fn proposed(result: Ledger) -> List<Link> {
  result.pairs[result.confirmed.size..].map(pair => pair.link)
    + unpaired(result)
      .flat_map(leftover => leftover.names.map(name => Link { point: leftover.point, name }))
}

test "whatever is rejected isn't proposed again" (seed: u32) {
  set_time_limit(120s)
  site = sites.made_up(seed, each(4, 1), sites.by_alike_initials)
  rejected =
    proposed(solved(site.plant, site.confirmed)).filter(link => (link.point + link.name) % 3 == 0)
  rows = rejected.map(link => rejection(link, site.plant)).join("\n")
  expect proposed(solved(site.plant, site.confirmed, rows)).filter(link => rejected.has(link)) == []
}

test "rejecting one of two tied names lets the other be paired" (seed: u32, pick: u16) {
  set_time_limit(120s)
  site = sites.made_up(seed, 4)
  made = solved(site.plant, site.confirmed).pairs[site.confirmed.size..]
  link = made[pick % made.size].link
  name = site.plant.controller[link.name]
  var plant = copy site.plant
  twin = Link { ..link, name: plant.controller.size }
  plant.controller.push(Point { ..name, id: "{name.id}_", text: "{name.text}_" })
  (rejected, kept) = each((link, twin), (twin, link))
  expect solved(plant, site.confirmed, rejection(rejected, plant)).pairs
    .any(pair => pair.link == kept)
}
