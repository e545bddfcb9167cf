// Checks that a tie is never picked and is always reported, however evidence is weighed.
import ./ledger { Ledger }
import ./points { Link, Plant, Point }
import ./samples { settled, solved, unpaired }
import ./sites

// Returns the names that the report gives as candidates for a point that's in doubt.
fn candidates(result: Ledger, point: Size) -> List<Size> {
  left = unpaired(result)
  doubt = left.first_where(each => each.point == point and each.reason != :missing) else return []
  doubt.names
}

// Gives one end of a pair a twin that differs only in punctuation, and solves the plant again.
fn check_twins(plant: Plant, confirmed: [Link], link: Link, is_name: Bool) {
  var twinned = copy plant, twin = link
  if is_name {
    name = plant.controller[link.name]
    twin.name = plant.controller.size
    twinned.controller.push(Point { ..name, id: "{name.id}_", text: "{name.text}_" })
  } else {
    point = plant.schedule[link.point]
    twin.point = plant.schedule.size
    twinned.schedule.push(Point { ..point, id: "{point.id}.", text: "{point.text}." })
  }

  result = solved(twinned, confirmed)
  for tied in [link, twin] {
    expect result.pairs.all(pair => pair.link != tied)
    expect candidates(result, tied.point).has(tied.name)
  }
}

test "a pair with a twin is in doubt, with both candidates" (seed: u32, pick: u16, is_name: Bool) {
  set_time_limit(120s)
  design = each(sites.by_words, sites.by_alike_initials)
  site = sites.made_up(seed, each(4, 1), design)
  made = solved(site.plant, site.confirmed).pairs[site.confirmed.size..]
  if made.is_empty() { return }
  check_twins(site.plant, site.confirmed, made[pick % made.size].link, is_name)
}

test "a pair from jumbled lists is in doubt once it has a twin" {
  is_name = each(true, false)
  var twinned = 0
  for seed in 0..20000 {
    (plant, confirmed) = sites.jumbled(u64(seed), [(u8.wrap(seed), u8.wrap(seed / 4))])
    for pair in solved(plant, confirmed).pairs[confirmed.size..] {
      check_twins(plant, confirmed, pair.link, is_name)
      twinned += 1
    }
  }

  expect twinned > 100
}

test "a pair whose name could be read across its number is in doubt once it has a twin" {
  (text, name) = each(
    ("CH-# condenser water flow", "CHLR#_CW_FLW"),
    ("CH-# chilled water supply temperature", "B1CHL0#CHWST"),
    ("P-# discharge pressure", "PUMP#_DP1"),
    ("CT-# cell 2 temperature", "TWR#_C2_T"),
    ("CT-# basin temperature", "TWR#_BSN_T"),
    ("Chiller # supply temperature", "SWT#"),
    ("Chiller # status", "B#_CH_STS"),
  )
  schedule = [text.replace("#", "1"), text.replace("#", "2")]
  controller = [name.replace("#", "1"), name.replace("#", "2")]
  result = settled(schedule, controller, 1)
  expect result.pairs.size == 2
  check_twins(result.plant, result.confirmed, result.pairs[1].link, each(true, false))
}
