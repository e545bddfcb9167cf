# Reviews

## 2027-01-09, of eb7f3d1
I tried about 90 small plants by hand, on tags, facts, numbering and the limits that README.md and NOTES.md
name. I also tried odd and cut-short files, the pairs piped back in as confirmed, and a full disk. 40,000 runs on
random, odd text gave no panic. On 900 made-up plants, shuffling the rows changed no pair. Ten layouts of 2,160
points each took 12 seconds at most.

Below, the headers are left out, and `/` separates rows.

### Bugs
**1. A name that's paired by its tag teaches numbering, and so gives a sensor to the wrong machine.**

    Schedule:    P-0,Header pressure,AI,psi / XS-1,Pump 1 status,BI, / XS-2,Pump 2 status,BI,
    Controller:  P0,AI,psi / P1_STS,BI,

- Right: P-0 gets P0 by its tag, XS-1 gets P1_STS, and XS-2 is never installed. A pair by tag "teaches no
  abbreviation, prefix, omission or numbering" (the ticket, README.md, and rule 14 in NOTES.md). That's the
  answer if the pressure sensor is PT-0 and PT0.
- Seen: P-0 gets P0 by its tag. But "Pump 2 status" gets P1_STS in `round 1`, the glossary learns `n-1` for
  "pump n", and "Pump 1 status" is never installed. Nothing is in doubt.
- Likewise with P-11 and P11 for the pressure, and P12_STS as the only status. It learns `n+10`, pairs pump 2 and
  calls pump 1 never installed. With PT-11 and PT11, both pumps are in doubt.
- It loses pairs too. With pressures P-1 and P-2 paired by their tags, P0_STS and P1_STS leave both pumps in doubt.
  With PT-1 and PT-2, both are paired.

**2. A remark in a description makes an installed sensor "seemingly never installed".**

    Schedule:    A,Chiller 1 flow,AI,gpm / B,Chiller 2 flow (insertion magnetic meter by others),AI,gpm
    Controller:  CH1_FLW,AI,gpm / CH2_FLW,AI,gpm
    Confirmed:   A,CH1_FLW

- Right: B is paired with CH2_FLW, or is in doubt over it. README.md keeps "never installed" for "points that no
  unused name resembles". The run's own glossary reads all of CH2_FLW as "chiller 2 flow", and its kind and
  units fit.
- Seen: B is never installed, with CH2_FLW only under `not_ruled_out`, and nothing is in doubt.
- So is "Chiller 2 supply temperature (by chiller vendor via BACnet interface)" beside CH2_SWT. With the shorter
  "(see drawing M-401)", it's in doubt.

### For the owner to decide
Each of these follows the rules as they're written, but could hurt. Nothing is confirmed unless it says so.

A wrong pair:
- **A name that a tag leaves free can go to another point.** "Pump 1 differential pressure" gets its tag PDT101,
  and then P1_DP goes to "Pump 1 discharge pressure" by `spelling`. That would hide a missing sensor. Without
  PDT101, it's a tie.
- **A tag ignores where its full stop is.** TT-1.12 is paired with TT11.2, which may well be unit 11's.
- **An abbreviation holds for every machine.** Confirm "Cooling tower 1 supply temperature" as CT1_LWT, and "Chiller 1
  condenser water supply temperature" gets CH1_COND_LWT in `round 1`. The water that leaves a condenser is its return.
- **Tons and kW are one quantity.** "Chiller 1 power" in kW gets CH1_TONS, the cooling load, in `round 1`.
- **Both limits under "Numbering" in README.md give `round 1` pairs, with no warning.** Chillers 11 and 12 get
  CH1_FLW and CH2_FLW. With 1_1_AMPS confirmed, compressor 2 of chiller 1 gets 2_1_AMPS though 1_2_AMPS is there.

"Never installed", with the right name only under `not_ruled_out`:
- **A `means` from another site.** With `means,LVG,supply` and no LVG in any name, "Chiller 1 supply temperature"
  is never installed beside CH1_LWT. Beside CH1_XT it is too, and without the fact that one is in doubt.
- **An id with a dash,** such as the XS–411 that a word processor makes, beside XS411.
- **One site code that begins another.** With `site,CP,` and `site,CPX,`, CPXS411 isn't XS-411's tag. With CP alone
  it is, and the ticket's words are "a site code that I named".

A false glossary entry, within the limit under "Machine and function" in README.md:
- Confirming "B-2 supply temperature" as B1BLR02SWT, with one boiler, teaches `n-1` and that BLR means nothing.
- Confirming "Chiller 1 flow" as FLW1_GPM teaches that FLW is "chiller", and leaves CH1_KW in doubt.

## 2027-01-09, of 765dd20
I looked where the review above didn't: at the other ways to write a machine's number or letter, in either list.
I tried about 100 small plants by hand, some more odd files, and large plants with hundreds of one machine. I also
checked 6,000 made-up plants against their known answers, in ten layouts of name and six wordings, with one pair
confirmed for every machine. Their wrong pairs came with the wording of bug 3 or the layouts of bug 4, but for
one plant that put the machine's number last in its descriptions and another number last in its names.

The notation is as above, and the bugs' numbers go on from there. Bugs 1 and 2 aren't fixed yet.

### Bugs
**3. With "No. 1 pump" for "Pump 1", a confirmed machine's sensor goes to another machine.**

    Schedule:    A,No. 1 chiller status,BI, / B,No. 1 pump status,BI, / C,No. 1 pump alarm,BI, / D,No. 2 pump alarm,BI,
    Controller:  CH1_STS,BI, / P2_STS,BI, / P2_ALM,BI, / P3_ALM,BI,
    Confirmed:   A,CH1_STS / B,P2_STS

- Right: C gets P2_ALM and D gets P3_ALM, or both are in doubt. P2 is confirmed as pump 1, and "one confirmed pair
  is enough to show a family's offset" (README.md). Worded "pump 1 status" and so on, both are paired rightly.
- Seen: "No. 2 pump alarm" gets P2_ALM in `round 1`, and "No. 1 pump alarm" is never installed. Nothing is in doubt.
  The glossary's only numbering is `n` for `n`, from the chiller.

**4. Where a name ends with the machine's number, its confirmed numbering is ignored.**

    Schedule:    A,Chiller 1 flow,AI,gpm / B,Chiller 1 power,AI,kW / C,Chiller 2 flow,AI,gpm / D,Chiller 2 power,AI,kW
    Controller:  CH_FLW1,AI,gpm / CH_FLW2,AI,gpm / CH_FLW3,AI,gpm / CH_KW1,AI,kW / CH_KW2,AI,kW / CH_KW3,AI,kW
    Confirmed:   A,CH_FLW2 / C,CH_FLW3

- Right: B gets CH_KW2 and D gets CH_KW3, or both are in doubt. Both chillers are confirmed as one higher, and "an
  offset carries over to other letters, as from `SWT1` to `RWT1`" (NOTES.md). Named CH2_FLW and so on, it's right.
- Seen: B gets CH_KW1 and D gets CH_KW2, by `spelling`, so both are another chiller's. No offset is learned.
- It also calls an installed sensor missing, as it does if the number comes first (101_CH_KW). Here B is never
  installed, and CH_KW_11 isn't even under `not_ruled_out`:

      Schedule:    A,Chiller 1 flow,AI,gpm / B,Chiller 1 power,AI,kW / C,Pump 1 status,BI, / D,Pump 1 power,AI,kW
      Controller:  CH_FLW_11,AI,gpm / CH_KW_11,AI,kW / P_STS_1,BI, / P_KW_1,AI,kW
      Confirmed:   A,CH_FLW_11 / C,P_STS_1

**5. Two numbers that a name runs together, as TWR12 does for "Tower 1-2", give a sensor to the wrong tower.**

    Schedule:    A,Tower 1-1 speed,AO,% / B,Tower 1-2 speed,AO,% / C,Tower 2-1 speed,AO,% / D,Tower 2-2 speed,AO,%
    Controller:  TWR11_SPD,AO,% / TWR12_SPD,AO,% / TWR21_SPD,AO,% / TWR22_SPD,AO,%
    Confirmed:   A,TWR11_SPD

- Right: each gets the name with its own two digits, or is in doubt. The lists agree digit for digit, and anyone
  would read TWR12 as tower 1-2. README.md's limits on numbering don't cover this.
- Seen: "Tower 2-1 speed" gets TWR12_SPD in `round 1`, by an offset of `n+10`. B is in doubt, without TWR12_SPD
  among its candidates. With D confirmed in place of A, "Tower 1-2 speed" gets TWR21_SPD.

**6. Pump A gets a sensor of pump B, though both pumps are confirmed.**

    Schedule:    A,Pump A speed,AO,% / B,Pump B status,BI, / C,Pump A current,AI,A
    Controller:  P1_SPD,AO,% / P2_STS,BI, / P2_AMPS,AI,A
    Confirmed:   A,P1_SPD / B,P2_STS

- Right: C is in doubt, or never installed, since P2 is pump B. NOTES.md says that "with "Pump A" and "Pump B"
  confirmed as `P1` and `P2`, their other points stay in doubt".
- Seen: C gets P2_AMPS in `round 1`, which hides a missing sensor. The glossary has A, B, the 1 of P1 and the 2 of P2
  all standing for nothing.
- The same happens the other way round. With "Chiller 1 flow" confirmed as CH_A_FLW and "Chiller 2 status" as
  CH_B_STS, "Chiller 1 power" gets CH_B_KW. In both plants, the machines' scheduled points differ.

**7. A plant of 2,160 points takes seven minutes if each machine has a device number of its own.**

    Schedule:    for n from 1 to 540, "Fan coil n" with: zone temperature,AI,F / flow,AI,gpm / valve command,AO,% /
                 status,BI,
    Controller:  DEV5001_FC1_ZT, _FLW, _VC and _STS, up to DEV5540_FC540_STS, with the same kinds and units
    Confirmed:   fan coil 1's zone temperature as DEV5001_FC1_ZT

- Right: seconds. README.md gives about six for this size when nothing can be paired, and says that the time grows
  with the square of the size. With DEV5000 in every name, it takes 0.1 seconds.
- Seen: 435 seconds on four cores, to pair 4 points and put the rest in doubt. A quarter of the plant takes 1.7
  seconds and half takes 29, so the time grows with the fourth power.

### For the owner to decide
Each of these follows the rules as they're written, but could hurt.

- **Pumps that the controller numbers straight through.** Pumps 1A, 1B, 2A and 2B are P1_STS to P4_STS, and 1A is
  confirmed. Pump 2A gets P2_STS in `round 1`, and 1B and 2B are never installed, with nothing under `not_ruled_out`.
  So are secondary pumps 1 and 2 beside P3_STS and P4_STS, once primary pump 1 is confirmed as P1_STS.
- **A confirmed name with no machine in it turns off rule 11.** With chiller 1's flow confirmed as CH101_FLW, "Chiller 2
  flow" is in doubt over CH201_FLW. Also confirm "Chiller 2 status" as BI7, and it's never installed. BI7 shows no
  more of the numbering than a tag does.
- **"Water" can be read into a point that has none.** Once W is water, "Outside air temperature" gets OAWT, which is
  the wet-bulb temperature, in `round 1`. Confirming "Chiller 1 power" as CH1_kW teaches that K is "power" and W
  is "water".
- **A phase's letter can be read as a word.** Of CH1_PH_A_A, CH1_PH_B_A and CH1_PH_C_A, "Chiller 1 phase A current" gets
  the last, by `spelling`, with C as "current".
