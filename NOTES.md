# Notes

## Open questions
- **What if a confirmed pair joins a measurement to a command, or incompatible units?** The spec says
  both that confirmed pairs always stand and that such a pair is never made. The run is refused, with
  the line at fault, so no report breaks either rule. The same goes for two confirmed pairs that share
  a name or a schedule point.
- **Is a match that was picked for its spelling "relying on" the abbreviation?** Taken as yes. If
  `CT1SPD` can only be told from its rivals by guessing that SPD is "speed", it teaches nothing.
  Spelling may hold back a match that teaches, but never chooses one.
- **Are °F and °C incompatible?** Taken as no: units are compatible when they measure the same quantity.

## Rules that must always hold
1. A measurement is never paired with a command.
2. Nothing is paired with a point whose units are incompatible.
3. No controller name is used twice, and no schedule point gets two names.
4. Every pair that I confirmed is in the result, as I gave it.
5. Every learned abbreviation cites at least one match, and each was settled without relying on it.
6. When two candidates are equally good, I'm told, and neither is picked for me.
7. Every schedule point and every controller name is accounted for in the report.
