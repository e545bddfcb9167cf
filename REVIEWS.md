# Reviews

## 2027-01-09, of eb7f3d1
I tried about 90 small plants by hand, on tags, facts, numbering and the limits that README.md and NOTES.md
name. I also tried odd and cut-short files, the pairs piped back in as confirmed, and a full disk. 40,000 runs on
random, odd text gave no panic. On 900 made-up plants, shuffling the rows changed no pair. Ten layouts of 2,160
points each took 12 seconds at most.

Below, the headers are left out, and `/` separates rows.

### Bugs
**1. A name that's paired by its tag teaches numbering, and so gives a sensor to the wrong machine.**

    Schedule:    P-0,Header pressure,AI,psi / XS-1,Pump 1 status,BI, / XS-2,Pump 2 status,BI,
    Controller:  P0,AI,psi / P1_STS,BI,

- Right: P-0 gets P0 by its tag, XS-1 gets P1_STS, and XS-2 is never installed. A pair by tag "teaches no
  abbreviation, prefix, omission or numbering" (the ticket, README.md, and rule 14 in NOTES.md). That's the
  answer if the pressure sensor is PT-0 and PT0.
- Seen: P-0 gets P0 by its tag. But "Pump 2 status" gets P1_STS in `round 1`, the glossary learns `n-1` for
  "pump n", and "Pump 1 status" is never installed. Nothing is in doubt.
- Likewise with P-11 and P11 for the pressure, and P12_STS as the only status. It learns `n+10`, pairs pump 2 and
  calls pump 1 never installed. With PT-11 and PT11, both pumps are in doubt.
- It loses pairs too. With pressures P-1 and P-2 paired by their tags, P0_STS and P1_STS leave both pumps in doubt.
  With PT-1 and PT-2, both are paired.

**2. A remark in a description makes an installed sensor "seemingly never installed".**

    Schedule:    A,Chiller 1 flow,AI,gpm / B,Chiller 2 flow (insertion magnetic meter by others),AI,gpm
    Controller:  CH1_FLW,AI,gpm / CH2_FLW,AI,gpm
    Confirmed:   A,CH1_FLW

- Right: B is paired with CH2_FLW, or is in doubt over it. README.md keeps "never installed" for "points that no
  unused name resembles". The run's own glossary reads all of CH2_FLW as "chiller 2 flow", and its kind and
  units fit.
- Seen: B is never installed, with CH2_FLW only under `not_ruled_out`, and nothing is in doubt.
- So is "Chiller 2 supply temperature (by chiller vendor via BACnet interface)" beside CH2_SWT. With the shorter
  "(see drawing M-401)", it's in doubt.

### For the owner to decide
Each of these follows the rules as they're written, but could hurt. Nothing is confirmed unless it says so.

A wrong pair:
- **A name that a tag leaves free can go to another point.** "Pump 1 differential pressure" gets its tag PDT101,
  and then P1_DP goes to "Pump 1 discharge pressure" by `spelling`. That would hide a missing sensor. Without
  PDT101, it's a tie.
- **A tag ignores where its full stop is.** TT-1.12 is paired with TT11.2, which may well be unit 11's.
- **An abbreviation holds for every machine.** Confirm "Cooling tower 1 supply temperature" as CT1_LWT, and "Chiller 1
  condenser water supply temperature" gets CH1_COND_LWT in `round 1`. The water that leaves a condenser is its return.
- **Tons and kW are one quantity.** "Chiller 1 power" in kW gets CH1_TONS, the cooling load, in `round 1`.
- **Both limits under "Numbering" in README.md give `round 1` pairs, with no warning.** Chillers 11 and 12 get
  CH1_FLW and CH2_FLW. With 1_1_AMPS confirmed, compressor 2 of chiller 1 gets 2_1_AMPS though 1_2_AMPS is there.

"Never installed", with the right name only under `not_ruled_out`:
- **A `means` from another site.** With `means,LVG,supply` and no LVG in any name, "Chiller 1 supply temperature"
  is never installed beside CH1_LWT. Beside CH1_XT it is too, and without the fact that one is in doubt.
- **An id with a dash,** such as the XS–411 that a word processor makes, beside XS411.
- **One site code that begins another.** With `site,CP,` and `site,CPX,`, CPXS411 isn't XS-411's tag. With CP alone
  it is, and the ticket's words are "a site code that I named".

A false glossary entry, within the limit under "Machine and function" in README.md:
- Confirming "B-2 supply temperature" as B1BLR02SWT, with one boiler, teaches `n-1` and that BLR means nothing.
- Confirming "Chiller 1 flow" as FLW1_GPM teaches that FLW is "chiller", and leaves CH1_KW in doubt.
