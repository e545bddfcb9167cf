// Checks what the confirmed pairs say that names leave out. If P1 is "pump A" and P2 is "pump B",
// names don't leave out A and B, and the 1 and the 2 don't mean nothing.
import parallel
import ./comparing { Parsed }
import ./glossary { Glossary, Lesson }
import ./ledger { Ledger }
import ./points { Link, Plant }

fn is_omission(lesson: Lesson) -> Bool { lesson is :omission(_) | :omitted_number(_, _) }

fn is_extra(lesson: Lesson) -> Bool { lesson is :extra_letters(_) | :extra_number(_, _) }

// Returns the omissions that let a confirmed pair's name be read in full as another point.
// Rejecting the name for that point doesn't help, since its siblings would still be misread.
fn misleading_omissions(link: Link, plant: Plant, parsed: Parsed, known: Glossary) -> Set<Lesson> {
  var found = Set<Lesson>()
  own = parsed.compare(link, known, :by_glossary).lessons_used()
  for point in 0..plant.schedule.size {
    other = Link { ..link, point }
    if plant.fit(other) == :incompatible or parsed.rules_out(other, known) { continue }
    misread = parsed.compare(other, known, :by_glossary)
    if not misread.is_certain() { continue }
    for used in misread.lessons_used() {
      if is_omission(known.lessons[used]) and not own.has(used) { found.add(known.lessons[used]) }
    }
  }

  found
}

// Returns each confirmed pair with a lesson that it mustn't teach: a misleading omission, or an
// extra that sets the misread name apart from those that teach the omission. `teachers` lists the
// pairs behind each lesson.
pub fn unsound(
  teachers: Map<Lesson, List<Size>>,
  ledger: Ledger,
  parsed: Parsed,
) -> Set<(Size, Lesson)> {
  var found = Set<(Size, Lesson)>()
  known = Glossary(ledger.plant.given.keys() + teachers.keys())
  if not known.lessons.any(is_omission) { return found }
  misleading =
    parallel.map(ledger.confirmed, link => misleading_omissions(link, ledger.plant, parsed, known))
  for pair, omissions in misleading {
    for omission in omissions {
      omitters = teachers[omission]
      for omitter in omitters { found.add((omitter, omission)) }
      for lesson, pairs in teachers {
        if is_extra(lesson) and pairs.has(pair) and not omitters.any(each => pairs.has(each)) {
          found.add((pair, lesson))
        }
      }
    }
  }

  found
}
