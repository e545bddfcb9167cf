# sensormatch

The drawings of a chiller plant call for a "supply temperature sensor on chiller two", while the
building's controller lists something called `B1CH02SWT`. sensormatch is a command for the commissioning
engineer who has to work out which name is which sensor. You give it both lists and a few pairs that
you're sure of. It learns the installer's abbreviations and numbering from those, and repeats as new
matches become certain. It prints the pairs, the glossary that it learned, and the sensors that seem
never to have been installed.

## Running it
From this folder, build the program and run it on the example plant:

    stet build
    tmp/main example/schedule.csv example/controller.csv example/confirmed.csv

That prints [example/report.txt](example/report.txt), where one confirmed pair leads to 26 more. The
arguments are CSV files with headers, and any other columns in them are ignored.

| File | Columns | Example row |
|-|-|-|
| The designer's schedule | `id,description,kind,units` | `TT-201,Supply temperature sensor on chiller two,sensor,°F` |
| The controller's list | `name,kind,units` | `B1CH02SWT,AI,degF` |
| Your confirmed pairs (optional) | `id,name` | `TT-201,B1CH02SWT` |

A row of the schedule is called a point. A kind is a measurement (`measurement`, `sensor`, `status`,
`alarm`, `AI`, `BI`…), a command (`command`, `setpoint`, `AO`, `BO`…), or `either` (`AV`, `BV`, `MV`). Leave
the units of a two-state point blank.

One confirmed pair for each family of machines, such as the chillers or the condenser water pumps, is a
good start. It takes a confirmed pair to learn a site prefix such as `B1`, a word that names leave out, or
an abbreviation that isn't spelled like its word. You can also just
[say what the prefix or the abbreviation is](#what-you-already-know).

The exit code is 0 for a report, 1 for a mistake in a list or a fact, 2 for a bad command line or an
unreadable file, and 3 if the output was lost. A confirmed pair is a mistake if it joins a measurement to
a command, has incompatible units, or shares a point or a name with another. The message gives its line.

## Reading the report
The report has five tables.

**Pairs** gives each point's name, and the numbers of the glossary entries that the pair relies on. Its
`basis` says how the pair was made:
- `confirmed` means that you said so.
- `tag` means that the name is just the point's id on the drawings.
- `round N` means that the glossary, kinds and units singled the name out, and that its other letters look
  like the point's other words. Those letters are then learned.
- `spelling` means that only the guesses shown singled it out. **Check these pairs.** Nothing is learned
  from them.

**Glossary** says what each abbreviation or number stands for, and which names it was learned from. An
entry that you supplied is marked "given". An entry such as `n+10` for "cooling tower n" is an offset: the
controller calls tower 1 number 11.

**In doubt** lists the points that may be installed, each with its candidate names and a reason. Where
several reasons apply, it gives the first in this table, unless the point has a tag that could be its pair.

| Reason | What to do |
|-|-|
| The name can be read more than one way, or has a rival. | Confirm the right name, or reject a wrong one with a `not`. |
| The name reads well, but its kind or units are uncertain. | Confirm the pair, or fill the gap with a fact. An `either` is never paired otherwise. |
| The name reads well, but its kind or units are wrong. | Find out which list is wrong, and correct it. The pair can't be confirmed as it is. |
| The name reads well, but the numbering is unknown. | Confirm one pair for that family or machine. |
| Only part of the name can be read. | Confirm the pair if it's right, or say what the other letters mean. |

**Seemingly never installed** lists the points that no unused name resembles. Its `not_ruled_out` column
has the unused names that their kind, units and numbers would still allow, so look at those before you
report a sensor missing. A name with another machine's number isn't among them, and nor is one that you
rejected.

**Unused controller names** lists the names that have no pair.

The report shows at most three names in a cell. To get one table in full, as CSV, add `--csv` and one of
`pairs`, `glossary`, `doubts`, `missing` or `unused`:

    tmp/main --csv missing example/schedule.csv example/controller.csv example/confirmed.csv

## Confirming a doubt and running again
In this small plant, the schedule has chillers 3 and 4, but the controller has `CH1` and `CH2`:

    tmp/main example/renumbered/schedule.csv example/renumbered/controller.csv

Those might be two older chillers, so the program pairs nothing, and reports this:

    In doubt: 4
    id    description      candidates        why
    FT-3  Chiller 3 flow   CH1_FLW, CH2_FLW  the name reads well, but the numbering is unknown
    JT-3  Chiller 3 power  CH1_KW, CH2_KW    the name reads well, but the numbering is unknown
    FT-4  Chiller 4 flow   CH1_FLW, CH2_FLW  the name reads well, but the numbering is unknown
    JT-4  Chiller 4 power  CH1_KW, CH2_KW    the name reads well, but the numbering is unknown

Suppose that you check on site, and find that `CH1_FLW` is chiller 3's flow. Put that pair in your file of
confirmed pairs, and run again:

    printf 'id,name\nFT-3,CH1_FLW\n' > tmp/confirmed.csv
    tmp/main example/renumbered/schedule.csv example/renumbered/controller.csv tmp/confirmed.csv

The other three points now follow:

    Pairs: 4
    id    description      name     basis      relies_on  guesses
    FT-3  Chiller 3 flow   CH1_FLW  confirmed
    JT-3  Chiller 3 power  CH1_KW   round 1    1 3
    FT-4  Chiller 4 flow   CH2_FLW  round 1    1 2 3
    JT-4  Chiller 4 power  CH2_KW   round 1    1 3

The program keeps nothing between runs, so go on adding to the same file until no doubt is left.

## What you already know
The option `--known FILE` reads a fourth CSV file, with a fact in each row:

    fact,controller,value
    kind,*_SP,command
    units,*FLW,gpm
    means,LVG,supply
    site,B1,
    not,CH1_SWT,TT-101

Case is ignored, except in the name and id of a `not`. A repeated fact counts once.

- **`kind`** and **`units`** fill gaps in the controller's list: a kind that's `either`, and units that
  count as blank, such as "no-units". The pattern has to match the whole name, and `*` stands for any
  characters or none. For each of the two, the first matching row wins. A name that you confirmed is
  never filled in. A pattern may match nothing, so the file can be reused at the installer's next site.
- **`means`** says that the letters stand for a word or a phrase, however unlike it they look. These
  entries open the glossary, marked "given". They're used like learned ones from the start, and in
  reading your confirmed pairs. Letters may have several meanings, and a word several sets of letters.
  If some name has the given letters in a row, in any case, a second set of under three letters has to be
  given too, or shown by a confirmed pair. If none has, nothing is held back, so `means,LVG,supply` costs
  no `SWT` pair at a site that has no LVG, and changes no doubt and no missing sensor.
- **`site`** names a site code. A name that begins with it is read from just after it, and printed whole.
  Only the longest code that applies is taken off, and none ends inside a number, so `B1` doesn't apply to
  `B12CH01`. Two names that then read alike are a tie.
- **`not`** rejects a name for a schedule id. It's never that point's pair, candidate or `not_ruled_out`
  name, and doesn't keep it from being "never installed". Nor is it a rival there, so rejecting one of two
  tied names lets the other be paired. The name and the point stay free for other pairs.

The run is refused, with the file and the line, in these cases:
- A fact is unknown, a `site` has a value, or any other cell is blank.
- A `kind` is neither a measurement nor a command.
- A `means` has anything but letters under `controller`, or its value has a number or no word.
- A `not` has a name or an id that isn't listed, or a pair that you also confirmed.

## How names are read
### Names that are the drawing's tag
A name that's just a point's id is paired with it, with no need to confirm it. Case, spaces, hyphens,
underscores and full stops are ignored in both, so `tt101` and `TT_101` are TT-101's tag, but `TT0101`,
`TT101A` and `AI_TT101` aren't. Once you name B1 as a `site`, so is `B1_TT101`. Only an id with both a letter
and a digit counts, and others, such as 7 or OAT, are matched by their descriptions. Where both the id and the name
have a separator between digits, they have to split their digits in the same places, by any separators. So `TT1.11`
and `TT111` are TT-1-11's tag, but `TT_11_1` isn't.

The tag counts for more than the description. If the controller has `CH1_SWT`, `tt101` and `XS411`, then
`CH1_SWT` stays free, and these are the pairs:

    id      description                   name   basis  relies_on  guesses
    TT-101  Chiller 1 supply temperature  tt101  tag
    XS-411  Chilled water pump 1 status   XS411  tag

Such a pair teaches no abbreviation, prefix, omission or numbering, though one that you confirmed does. Your
confirmed pairs and your `not`s come first, and a tag isn't paired in these cases either:
- Two names are one point's tag, or one name is two points' tag. That's a tie, so they're in doubt.
- Its kind or units are uncertain, as an `AV`'s kind is. The point gets no other name, and is in doubt until
  you confirm a pair or fill the gap with a fact.
- Its kind or units are wrong. The point is matched by its description, and failing that is in doubt.

### Machine and function
Where the letters after a machine's number can spell the point's own words, they stand for those words,
and the letters just before the number stand for the machine, however unlike the schedule's word they
look. So confirming "CH-1 condenser water flow" as `CHLR1_CW_FLW` teaches that CHLR is "ch" and C is
"condenser". Only a confirmed pair teaches letters that don't spell the machine, so confirm one for each
kind of machine, or give it a `means`. Until then, that machine's sensors may be listed as in doubt or as
never installed.

### Numbering
One confirmed pair is usually enough to show a family's offset. Until there is one, its series of numbers is
lined up with the controller's only if they're equal, counted from 0, or apart by a multiple of ten without
overlapping, as 1 and 2 are from 11 and 12. Any other shift makes no pair, not even by spelling. The
machine's number may be apart from its letters, as in `CH_FLW2` or `2_CH_FLW`.

An offset can mislead, as when chiller 1 is `CH101` and chiller 2 is `CH201`. So if none of a machine's
points is paired, each is in doubt when an unused name reads as it but for numbers that are no scheduled
machine's. A sensor that's missing from a machine with other pairs is still listed as never installed.
Pairs by tag don't count here, since they show nothing of a machine's number.

Where two numbers follow the same letters, as in `C1_C2_AMPS`, the description's word order is no guide.
Confirm a pair whose two numbers differ and are the schedule's own, and its siblings follow that order.
Until then, a point whose two numbers differ is in doubt, with the names in either order as candidates.

### Remarks
However long a description is, its point is at least in doubt if the glossary reads a whole unused name as
words and numbers that it has, as it may read `CH2_FLW` for "Chiller 2 flow (by others)".

## Limits
### A sensor can get the wrong name
- **New machines can be lined up with old ones.** Chillers 11 and 12, which aren't in yet, are given the
  sensors of `CH1` and `CH2`. Check each offset in the glossary, and reject such pairs with a `not`.
- **Pumps may be numbered straight through.** If pumps 1A, 1B, 2A and 2B are `P1` to `P4` and only 1A is
  confirmed, 2A gets `P2`, and 1B and 2B are called never installed. So are secondary pumps 1 and 2 beside
  `P3` and `P4`. Confirm a pair for each lettered pump, and for each family.
- **Lettered machines can get each other's sensors** if their scheduled points differ. With "Pump A speed"
  confirmed as `P1_SPD` and "Pump B status" as `P2_STS`, "Pump A current" can get `P2_AMPS`. Write numbers for
  the letters, or check those machines' pairs.
- **Wording such as "No. 1 pump" can lose a confirmed offset.** Write "Pump 1".
- **Names such as `CH_FLW2` run their families' series together,** so a family can be lined up wrongly.
  Confirm a pair for each family.
- **Numbers with no letters before them keep the description's order,** as "Tower 1-2" has to. With
  `1_1_AMPS` confirmed, "Compressor 2 of chiller 1" gets `2_1_AMPS`, even if the controller puts the chiller
  first. Word the description in the controller's order.
- **A tag that's only in doubt counts in numbering.** If P-0's tag `P0` is an `AV`, pumps 1 and 2 seem to be
  counted from 0, and pump 2 gets `P1_STS`. Fill the gap with a fact, so that the tag is paired as a tag.
  Confirming it doesn't help.
- **A name that a tag leaves free can go to another point.** Once "Pump 1 differential pressure" has its
  tag, `P1_DP` can go to "Pump 1 discharge pressure" by `spelling`. Reject that pair.
- **An abbreviation holds for every machine.** Once a tower's `LWT` is its supply temperature, so is
  `CH1_COND_LWT`, though the water that leaves a condenser is its return. Reject that pair, or confirm the
  right one.
- **A phase's letter or a W can be read as a word.** "Phase A current" can get `CH1_PH_C_A`, with C as
  "current", and "Outside air temperature" can get the wet-bulb `OAWT`, with W as "water". Confirm the right
  names, or reject those. Confirming `CH1_kW` teaches that W is "water", unless you give `means,kW,power`.
- **A prefix such as `CUP` can be read as a word,** such as "condenser". Name it as a `site`.

### An installed sensor can be called never installed
- **A remark can hide a name that the glossary can't read yet.** With only `CH1_FLW` confirmed, "Chiller 1
  power (by chiller vendor via BACnet interface)" has `CH1_KW` just under `not_ruled_out`. Confirm it, give
  `means,KW,power`, or take the remark out.
- **A confirmed name such as `BI7` counts as its machine's pair,** though it shows nothing of the numbering.
  With chiller 1 as `CH101` and chiller 2's status as `BI7`, chiller 2's flow is no longer in doubt over
  `CH201_FLW`. Also confirm a name that has that machine's number.
- **A name with no letters for the machine usually shows no offset.** If chiller 1's flow is `FLW2`, the 2 is
  taken for the sensor's own, like the number in `TT201`. Confirm such names one by one.
- **An id with a dash,** such as the XS–411 that a word processor makes, doesn't have `XS411` as its tag. Write
  a hyphen.
- **One site code may begin another.** With both CP and CPX named, `CPXS411` loses CPX, and so isn't XS-411's
  tag. Confirm that pair, or leave out the longer code.

### The glossary can mix up machine and function
The rule under "Machine and function" goes by spelling and by where the number is. In the first three of these
cases, any letters may be read as any word that they spell. Check the glossary, and confirm a plainer name if
it's wrong.
- **The function comes before the number,** as in `SWT1`. That includes `SWT1_SP`, `FAN1_STS` and
  `TT201_SWT`, where the letters before the number spell a word that those after it lack, or are an
  instrument's letters with a number of 100 or more.
- **Letters elsewhere spell the machine** and none of the point's own words, as in `B1_CH_SWT` or
  `P1_CW_STS`.
- **Another number follows letters that spell the machine,** and may be taken for the machine's number. A
  site code is told apart, as in `B1BLR02SWT` for "B-2", but only if most names begin with it, both lists
  have several boilers, there's no `B2`, and the machine's own letters have the B too. Otherwise, name it
  as a `site`.
- **The function is on both sides of the number,** as in `FLW1_GPM`. That name does follow the rule, and so
  teaches that FLW is the machine.

### Some plants take more work
- **Two numbers that a name runs together aren't read apart.** Confirming "Tower 1-1 speed" as `TWR11_SPD`
  shows no offset, so only that tower's other sensors follow. The other towers' points are in doubt, with the
  name that has their own digits among the candidates. Confirm a pair for each tower.
- **Two numbers after the same letters show no order if the controller shifts them,** as in `C11_C2_AMPS` for
  chiller 1. Confirm each pair.
- **A device number for each machine makes a large plant slow,** as in `DEV5001_FC1_ZT`. A plant of 2,160 points
  takes about eight seconds in place of a tenth, and the time grows faster than the square of the size. Split
  a much larger one into several runs.

## How sure it is
### Proved
These hold for any run that finishes. The proofs start from the lists and facts as they were read, with any
kinds and units that were filled in. They stop short of printing the report, which is only tested.
- Confirmed pairs are accepted exactly when no two share a point or a name, and none has incompatible kinds or
  units. Once accepted, they all stand. A `not` that rejects one refuses the run.
- No fact changes a kind or units that the controller's list states, or unseats a confirmed pair. Which
  gaps are filled, and with what, is only tested.
- A pair that you rejected is never made, and its name is never that point's candidate or "not ruled out".
- The glossary opens with your meanings, in order, each marked "given" and citing nothing. None of them is
  there a second time.
- A measurement is never paired with a command.
- Recognized units of different quantities are never paired, except that you may confirm %RH against %,
  a length against a pressure, or a percentage against Hz or rpm. A confirmed pair is refused for its units
  exactly when they're any other two recognized quantities.
- Tons or Btu, MBH included, are paired with other units of power or energy only if you confirm it. Telling
  them apart by their spelling is only tested, on every spelling that's recognized.
- Blank or unfamiliar units are paired with different ones only if you confirm it, though blank fits on/off.
- No point or name is paired twice.
- **A tag counts for more than a description.** Recognizing a name as a tag is only tested, and so is that a
  tag with no rival does get paired.
  - A pair that you didn't confirm has the basis `tag` exactly when its name is its point's tag.
  - A point and its tag are never paired with anything but each other, unless you confirmed one of them
    elsewhere, you rejected the pair, or their kinds or units are wrong. So two such tags that compete are
    both left unpaired.
  - A point is never called "never installed" while its tag is unused, unless you rejected it.
- **A pair by tag relies on no glossary entry, and no entry cites it.** That its name has no say in how
  machines are numbered is only tested.
- Until the glossary has a family's numbering, a machine's number agrees with the controller's only if
  it's equal, counted from 0, or apart by a multiple of ten. That's proved of comparing two numbers. That
  every pair and offset keeps to it is only tested, and so is the rule against series that overlap.
- **No rival is overlooked, and no tie is picked.** Each pair that you didn't confirm scored higher than
  every rival. A rival is another name for its point, or another point for its name, that kinds and units
  allow, that you didn't reject and that no earlier pair had taken. NOTES.md says which of two scores higher.
  - That the scores are sensible is only tested. So are giving none to a name with another machine's
    number, and listing a tie as in doubt.
- **No abbreviation had a part in choosing a pair that it cites.** Every glossary entry that you didn't
  give cites at least one pair. Either you confirmed that pair, or it beat all its rivals before the entry
  was in the glossary, with no letters guessed. Nor was the abbreviation guessed for any unconfirmed pair
  that had taken a rival away.
  - Once a pair has won, its other letters are guessed, to see what it teaches. A poor guess can hold
    the pair back.
  - This doesn't cover offsets. If towers 1 and 2 face only TWR11 and TWR12, lining them up both chooses
    the pairs and gives the offset that cites them.
  - That an entry is true, and that the pairs it cites have its letters and words, are only tested.
- **Every point and every name is in the report's tables, once.** A point is under Pairs, In doubt or
  Seemingly never installed, and a name is under Pairs or Unused. Each pair's row has its own id and
  name.
- **A point isn't called "never installed" while the glossary reads a whole unused name as it,** if kind and
  units allow the name and you didn't reject it. Recognizing such a name is only tested, and so is the rest of the
  choice between "in doubt" and "never installed".

A program that paired nothing but your own pairs would meet all of these. That it finds pairs is tested.

### Checked as it runs
The entries that a pair is said to rely on were already in the glossary. The program would stop rather
than record any other. That the list is complete is only tested.

### Only tested
These are tested, mostly on made-up plants, but aren't proved.
- The files are read as described. That includes recognizing kinds and units, and refusing a repeated name or a
  faulty fact.
- Patterns match as a slow model says, and a plant whose site codes are named is matched as if its names had
  none.
- True meanings lose no pair and lead to no false entry. Meanings whose letters no name has change no pair, doubt
  or missing sensor. Rejecting one of two tied names lets the other be paired.
- Tags are found, paired and offered as a slow model says, on small lists that are crowded with them. Paired tags
  change nothing else, on pumps whose letters and numbers they share.
- Remarks don't make an installed sensor "never installed", on plants whose glossary reads its name.
- The printed text and CSV have every point and name once, on plants whose ids have quotes, commas and formula
  signs.
- You're told of a tie: a pair that's given a twin ends up in doubt, with both candidates.
- A machine's letters and its function's aren't taught as each other, on names from eight kinds of machine and ten
  functions.
- No sensor goes to another machine once each machine has a confirmed pair, on machines that are shifted, swapped,
  lettered, split between sites, worded in several ways or numbered apart from their letters. That leaves out the
  cases under "Limits".
- No shift is made unasked but those under "Numbering", on every series that the numbers 0 to 4, 11 and 12 can
  form.
- A machine with no pair is in doubt just where a name that's no machine's reads as its point, on chillers that are
  numbered in six ways.
- Two numbers after the same letters wait for a confirmed order and then follow it, on compressors that are worded
  in three ways and named in five.
- A name that runs two numbers together gives no sensor to another machine, and is its own point's candidate, on
  towers that are worded in four ways and named in seven.

Speed was measured by hand. A plant of 2,160 points takes under a second on four cores, or about six if nothing is
confirmed and nothing can be paired. With twice the names and 4,200 facts, it takes about two seconds, and where
names run two numbers together, it takes 10 to 20. The time grows with the square of the size, unless each machine
has a device number.

No program can be certain from names alone that the pairs are right, the glossary is true and the missing sensors
are missing, so that's only tested too. Each row below is 200 made-up plants with missing and unscheduled sensors,
and one confirmed pair for each family.

| Plants | Pairs found | Wrong pairs | False entries | Installed, but called missing |
|-|-|-|-|-|
| Chillers, by words or by initials | all | 0 | 0 | 0 |
| Chillers with the look-alike initials CH, CHWP and CWP | all | 0 | 0 | 0 |
| Heating, by words | all | 0 | 0 | 0 |
| Heating, by initials | 99% | 0 | 0 | 0 |
| Cold store, by words | 98% | 1, by `spelling` | 0 | some currents written `I` |
| Cold store, by initials | 98% | 0 | 0 | some currents written `I` |

The matcher was tuned on all but the cold store, so that's the best guide to a new plant, though the same
code makes up its names. `I` isn't spelled like "current", so it takes a confirmed pair or a `means`.

Confirming less found less, and nothing wrong, on the chillers by words and with look-alike initials. One pair
in all found at least 90% and 75% of their pairs, and none found at least 25% and 10%.
In one run by hand on 600 heating plants, one confirmed pair in all gave one wrong `spelling` pair.
