# Notes

## Rules that must always hold
1. A measurement is never paired with a command.
2. Nothing is paired with a point whose units are incompatible.
3. No controller name is used twice, and no schedule point gets two names.
4. Every pair that I confirmed is in the result, as I gave it.
5. Every glossary entry is either mine and marked "given", or learned and cites at least one match. A
   learned abbreviation's matches were each settled without relying on it. That doesn't cover offsets.
6. When two candidates are equally good, I'm told, and neither is picked for me.
7. Every schedule point and every controller name is accounted for in the report.
8. When a name gives the machine, its number and then the function, I'm never taught the machine's
   letters as part of the function, or the function's letters as the machine. README.md gives this rule's
   limits.
9. A confirmed pair is refused for its units exactly when they're recognized, measure different things,
   and are none of the three uncertain cases: %RH against %, a length against a pressure, and a
   percentage against Hz or rpm. Tons or Btu are never paired with watts or watt-hours unless I confirm it.
10. Unless I confirm one of its pairs, a family's numbers are never shifted, except from 0 or by a
    multiple of ten.
11. A whole machine is never called "never installed" while an unused name reads as one of its points but
    for a number that no scheduled machine has, unless I rejected that name for that point.
12. A pair that I rejected is never made, and never offered as a candidate.
13. No fact changes a kind or units that the controller's list states, or unseats a pair that I confirmed.
14. A pair that's made by its tag teaches nothing, numbering included, and no glossary entry cites it.
15. A point is never "never installed" while the glossary reads a whole unused name as words and numbers that
    its description has, if kind and units allow that name and I haven't rejected it. A remark's number
    isn't the machine's, once the glossary knows whose number follows those letters. So "Chiller 2 flow (see
    note 3)" can be never installed beside `CH3_FLW`.

## Other rules
### Files and facts
- A file may be separated by commas, semicolons, tabs or bars. One that isn't UTF-8 is read as
  Windows-1252.
- An id or a name that's listed twice is refused. Both are compared exactly, apart from surrounding
  spaces. A confirmed pair that's given twice counts once.
- In `--csv` output, a cell that a spreadsheet could run as a formula gets a leading `'`. That is removed
  again on input, so the pairs can be fed back as confirmed.
- A pattern, and a `means`' letters, are looked for in the names as they're listed, with their site codes and
  whether or not they're paired. The letters are found across a change of case, as DP is in `CH1_dP`, but not
  across a separator. A name is read without its site code even if it's confirmed.
- A `units` row whose own value counts as blank still wins over later rows.
- Descriptions, and the value of a `means`, are English. "Water" may be left out of a name or a description.
  "Zero" to "twenty" are numbers, and "the", "number", "of", "for" and "at" are ignored. So are "no" before a
  number, "sensor" and "transmitter" unless it's their own alarm or fault, and "on" where it plainly leads to a
  place, as in "sensor on roof", "on the roof" or "on pump 2". It also does straight after "temperature",
  "pressure", "flow", "humidity" or "level", if a word follows.

### Choosing a pair
- Of two candidates, the better is the point's tag, and any two tags are equally good. Next is the one that the
  glossary alone reads in full, and then the one with more known words and numbers. Among spellings, it's then the
  one with more letters guessed, and last a name that spells no other open point. If none of those differs,
  they're equally good.
- A tab, or a non-breaking space or hyphen, is ignored in a tag as a plain one is.
- Units that measure the same quantity are compatible, as °F and °C are, apart from rule 9's tons and Btu. TONS
  doesn't spell "power" for a point in kW, nor KW for one in tons, if the name's units differ in that way too. So
  it's no rival to the name with the point's own units, though a name such as `CH1_POWER` would be.
- A name with a different site number, such as `B2` where `B1` was confirmed, is only a candidate,
  unless I name its site code.

### Learning letters
- A guessed abbreviation keeps its word's first letter (or the X of "ex…") and the order of the rest, or
  is a unit of the quantity, as GPM is of flow. A word that already has one gets a second only of three
  letters or more, or from a confirmed pair.
- A machine isn't guessed from letters that are another family's initials or abbreviation, as CWP would be for
  CHWP, or that also spell a family with no letters yet. So a schedule that has both "Chiller 1" and
  "CH-1" needs a confirmed pair for "Chiller".
- Letters that also spell the word that another point has in the same place, as F does in "filter status"
  and "fan status", aren't learned unless kind, units or a `not` tell the two apart. It takes a `not` for that
  point on every machine. They can still make a `spelling` pair.
- Letters before a number are the machine, even if they spell a word of the function too, when they're
  like its initials: CHL for CH-1, or TWR for CT-1. A single initial also needs two of the function's words
  after the number.
- A confirmed pair whose name says nothing about the point's function, such as `AI17` or `CH1_AI7`,
  teaches no numbering, prefix or omission.
- Names aren't taught to leave out a word or a number if that would let a confirmed name be read as
  another scheduled point, even one that I rejected it for. So with the statuses of "Pump A" and "Pump B" confirmed
  as `P1_STS` and `P2_STS`, their other points stay in doubt, and are confirmed one by one.

### Learning numbers
- The words before a number name its family, as in "condenser water pump 2", and each family has its own
  offset. If confirmed pairs disagree about it, or suggest that machines were swapped, only the confirmed
  machines' numbers are trusted, and only after the letters that they were confirmed with. A number that two
  machines of a family share, as in `B1CH01` and `B2CH01`, isn't trusted for either.
- An offset carries over to other letters, as from `SWT1` to `RWT1` or `CH_FLW2` to `CH_KW2`, unless another
  shift is known for them or fits their numbers as well. So a meter's own number doesn't renumber its chiller.
- A number after the function's letters shows no offset if it's 100 or more, as in `CH_TT201`, or if the name's
  other letters don't spell the machine, as in `EQ_FLW2`, unless the series line up. It's the sensor's own if both
  are so, or if no other letters have that number. Otherwise it holds for its machine alone, as a swapped one does.
- With no confirmed pair, an offset is learned only if a family's numbers and the controller's form the
  same series. A name that's paired by its tag is no part of a series, though its point's machine is. A lone
  machine isn't shifted at all. Failing that, equal numbers can make a `spelling` pair if both series begin alike
  and no family is known to be shifted.
- Series aren't lined up against a shift that's known for the same letters under another wording. Nor does that
  shift count as confirmed: "Supply temperature chiller 3" as `CH1_SWT` leaves "Chiller 3 flow" in doubt, since
  their families differ.
- An order of two numbers holds for the same letters and families, however the description is worded.
  Three numbers are treated alike. Confirmed pairs that disagree show no order, and nor does one with two
  machines of one family, or with a spare number after those letters. A confirmed pair that doesn't show
  whose number is whose teaches no offset, and if it fits the offsets in no order, they aren't trusted.
- A confirmed name runs numbers together if one of its numbers is just the digits of two or more of the
  description's, in any order and with any zeros before each, and none of those has a place of its own in the
  name, as the cell has in `TWR11_C1`. The glossary then has an entry for that machine alone, and no series is
  lined up after those letters.

### Doubts
- For rule 11, a machine is all the numbers in a description, so compressor 2 of chiller 1 is one, and its
  pairs count for chiller 1 too. The 2 of "chiller 1 temperature 2" is only the sensor's. A name's numbers
  are a scheduled machine's if they agree with it after any offset, or if a paired name has the same ones
  after the same letters. A name whose kind or units are wrong doesn't count. The reason given is that the
  numbering is unknown.
- For rule 15, a number is read with its family's offset, or else as itself, and a known prefix stands for
  nothing. The reason given is that only part of the name can be read.
