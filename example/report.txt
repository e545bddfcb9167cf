Pairs: 27
id      description                                    name          basis      relies_on       guesses
TT-101  Supply temperature sensor on chiller one       B1CH01SWT     round 1    1 2 3 4 5 6 7
TT-102  Return temperature sensor on chiller one       B1CH01RWT     round 4    1 3 4 5 6 7
TC-101  Supply temperature setpoint for chiller one    B1CH01SWTSP   round 1    1 2 3 4 5 6 7
FT-101  Chiller 1 flow                                 B1CH01FLW     round 4    1 3 5 6 7
JT-101  Chiller 1 power                                B1CH01KW      round 4    1 3 5 6 7
XS-101  Chiller 1 status                               B1CH01STS     round 3    1 5 6 7 16
TT-201  Supply temperature sensor on chiller two       B1CH02SWT     confirmed
TT-202  Return temperature sensor on chiller two       B1CH02RWT     round 4    1 3 4 5 6 7
TC-201  Supply temperature setpoint for chiller two    B1CH02SWTSP   round 1    1 2 3 4 5 6 7
JT-201  Chiller 2 power                                B1CH02KW      round 4    1 3 5 6 7
XS-201  Chiller 2 status                               B1CH02STS     round 3    1 5 6 7 16
TT-301  Supply temperature sensor on chiller three     B1CH03SWT     round 1    1 2 3 4 5 6 7
TC-301  Supply temperature setpoint for chiller three  B1CH03SWTSP   round 1    1 2 3 4 5 6 7
FT-301  Chiller 3 flow                                 B1CH03FLW     round 4    1 3 5 6 7
JT-301  Chiller 3 power                                B1CH03KW      round 4    1 3 5 6 7
XS-301  Chiller 3 status                               B1CH03STS     round 3    1 5 6 7 16
XS-411  Chilled water pump 1 status                    B1CHWP01STS   round 2    3 6 7 9 10 12
SC-411  Chilled water pump 1 speed                     B1CHWP01SPD   round 1    3 6 7
XS-421  Chilled water pump 2 status                    B1CHWP02STS   round 2    3 6 7 9 10 12
SC-421  Chilled water pump 2 speed                     B1CHWP02SPD   round 1    3 6 7
SC-511  Cooling tower 1 fan speed                      B1CT11FANSPD  round 1    6 7
TT-511  Cooling tower 1 basin temperature              B1CT11BSNT    round 2    4 6 7 13 14 15
VS-511  Cooling tower 1 vibration alarm                B1CT11VIBALM  round 3    6 7 13 14 15
SC-521  Cooling tower 2 fan speed                      B1CT12FANSPD  round 1    6 7
TT-521  Cooling tower 2 basin temperature              B1CT12BSNT    round 2    4 6 7 13 14 15
TT-001  Outside air temperature                        B1OAT         spelling   4 6 7           O=outside, A=air
PT-001  Chilled water differential pressure            B1CHWDP       spelling   3 6 7 9         D=differential, P=pressure

Glossary: 22
entry  controller   schedule              learned_from
1      CH           chiller               B1CH02SWT
2      S            supply                B1CH02SWT
3      W            water                 B1CH02SWT
4      T            temperature           B1CH02SWT
5      n            chiller n             B1CH02SWT
6      the 1 of B1  (nothing)             B1CH02SWT
7      B            (nothing)             B1CH02SWT
8      SP           setpoint              B1CH01SWTSP, B1CH02SWTSP, B1CH03SWTSP
9      CH           chilled               B1CHWP01SPD, B1CHWP02SPD
10     P            pump                  B1CHWP01SPD, B1CHWP02SPD
11     SPD          speed                 B1CHWP01SPD, B1CHWP02SPD, B1CT11FANSPD and 1 more
12     n            chilled water pump n  B1CHWP01SPD, B1CHWP02SPD
13     C            cooling               B1CT11FANSPD, B1CT12FANSPD
14     T            tower                 B1CT11FANSPD, B1CT12FANSPD
15     n+10         cooling tower n       B1CT11FANSPD, B1CT12FANSPD
16     STS          status                B1CHWP01STS, B1CHWP02STS
17     BSN          basin                 B1CT11BSNT, B1CT12BSNT
18     VIB          vibration             B1CT11VIBALM
19     ALM          alarm                 B1CT11VIBALM
20     R            return                B1CH01RWT, B1CH02RWT
21     FLW          flow                  B1CH01FLW, B1CH03FLW
22     KW           power                 B1CH01KW, B1CH02KW, B1CH03KW

In doubt: 1
id      description     candidates  why
FT-201  Chiller 2 flow  B1CH02FLW   the name reads well, but its kind or units are wrong

Seemingly never installed: 2
id      description                                 kind         units  not_ruled_out
TT-302  Return temperature sensor on chiller three  measurement  °F     B1CH03OILT
VS-521  Cooling tower 2 vibration alarm             measurement

Unused controller names: 2
name        kind         units
B1CH02FLW   measurement  psi
B1CH03OILT  measurement  degF
