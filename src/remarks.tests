// Checks that no point is called never installed beside a name that has nothing but its words.
import random
import ./ledger { Ledger }
import ./points { Link }
import ./samples { explained, settled, solved, unpaired }
import ./sites

// Each has the description at #. Some have numbers, other machines, or letters that names have too.
const remarks: List<Str> = [
  "# (insertion magnetic meter by others)",
  "# - by chiller vendor via BACnet interface",
  "# (see drawing M-401, note 3)",
  "#, 6 inch, flanged, with isolation and bypass",
  "# (standby for chiller 1, chiller 2 or chiller 3)",
  "Existing relocated recalibrated #",
  "# (type C, F, H, L, P, S, T or W)",
]

test "however many remarks a description has, its point is in doubt over a name that's read whole" {
  set_time_limit(120s)
  design = each(sites.by_words, sites.by_initials, sites.heating_plant)
  for seed in 0..20 {
    site = sites.made_up(seed, 5, design)
    var rng = random.new(seed), plant = copy site.plant

    // These pairs needed no guess, and no entry cites them, so the glossary reads their names.
    plain = solved(plant, site.confirmed)
    var known = List<Link>(), teachers = copy site.confirmed
    for at, pair in plain.pairs {
      if plain.entries.any(entry => entry.cites.has(at)) {
        teachers.push_unique(pair.link)
      } else if pair.basis is :deduced(_) {
        known.push(pair.link)
      }
    }

    for link in known {
      edit point = plant.schedule[link.point]
      for _ in 0..rng.between(1, 4) {
        point.text = remarks[rng.below(remarks.size)].replace("#", point.text)
      }
    }

    result = solved(plant, teachers)
    lost = unpaired(result).filter(
      each => each.reason == :missing
        and known.any(link => link.point == each.point and result.is_name_open(link.name))
    )
    expect (seed, lost.map(each => plant.schedule[each.point].text)) == (seed, [])
  }
}

const remark = "(insertion magnetic meter by others, see note 3)"

// Chiller 1's flow is confirmed as the first name, and there's one more point.
fn plant_with(point: Str, names: [Str], facts: Str = "") -> Ledger {
  settled(["Chiller 1 flow|gpm", "{point}|gpm"], names, 1, facts)
}

test "the name is read with the glossary's prefixes and offsets" {
  (first, second) = each(("CH1", "CH2"), ("CH2", "CH3"), ("B1CH11", "B1CH12"), ("X_EQ0", "X_EQ1"))
  point =
    each("Chiller 2 flow {remark}", "Spare chiller 2 flow {remark}", "No. 2 chiller flow {remark}")
  expect explained(plant_with(point, [
    "{first}_FLW|gpm",
    "{second}_FLW|{each("gpm", "", "gpm|AV")}",
  ])) == "partial {second}_FLW"
}

test "a name that's wrong in kind or units, or rejected, or not all read, puts nothing in doubt" {
  point = "Chiller 2 flow by others with a magnetic insertion meter"
  expect explained(plant_with(point, ["CH1_FLW|gpm", each("CH2_FLW|psi", "CH2_FLW|gpm|AO")]))
    == "missing"
  expect explained(plant_with(point, ["CH1_FLW|gpm", "CH2_FLW|gpm"], "not,CH2_FLW,{point}"))
    == "missing"
  name = each("CH2_FLW_X", "CH2_FLW_7", "#")
  expect explained(plant_with(point, ["CH1_FLW|gpm", "{name}|gpm"])) == "missing {name}"
}

test "another machine's name puts nothing in doubt, though a remark has its number" {
  expect explained(plant_with("Chiller 2 flow {remark}", ["CH1_FLW|gpm", "CH3_FLW|gpm"]))
    == "missing"
  expect explained(plant_with("Chiller 2 flow {remark}", ["CH0_FLW|gpm", "CH2_FLW|gpm"]))
    == "missing"
}
