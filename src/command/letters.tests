// Runs the command on names whose letters could be taken for the wrong words.
import server/scenarios
import ../main { Files }

test "the spec's name alone teaches its site, machine and function" with scenarios {
  files = Files {
    schedule: "TT-201,Supply temperature sensor on chiller two,sensor,°F",
    controller: "B1CH02SWT,AI,degF",
    confirmed: "TT-201,B1CH02SWT",
  }

  expect files.rows(:glossary) == """
    1,CH,chiller,B1CH02SWT
    2,S,supply,B1CH02SWT
    3,W,water,B1CH02SWT
    4,T,temperature,B1CH02SWT
    5,n,chiller n,B1CH02SWT
    "6","the 1 of B1","(nothing)","B1CH02SWT"
    "7","B","(nothing)","B1CH02SWT"
    """
}

test "a missing condenser sensor doesn't take the chilled water sensor's name" with scenarios {
  files = Files {
    schedule: """
      FT-1,CH-1 condenser water flow,sensor,gpm
      TT-1,CH-1 chilled water supply temperature,sensor,°F
      TT-2,CH-1 condenser water supply temperature,sensor,°F
      FT-2,CH-2 condenser water flow,sensor,gpm
      TT-3,CH-2 chilled water supply temperature,sensor,°F
      TT-4,CH-2 condenser water supply temperature,sensor,°F
      """,
    controller: """
      CHLR1_CW_FLW,AI,gpm
      CHLR1_CHW_ST,AI,degF
      CHLR1_CW_ST,AI,degF
      CHLR2_CW_FLW,AI,gpm
      CHLR2_CHW_ST,AI,degF
      """,
    confirmed: "FT-1,CHLR1_CW_FLW",
  }

  expect files.rows(:missing) == "TT-4,CH-2 condenser water supply temperature,measurement,°F,"
  expect files.rows(:unused) == ""
}

test "CHLR is learned as the machine, though CH comes after the number" with scenarios {
  files = Files {
    schedule: """
      TT-1,CH-1 chilled water supply temperature,sensor,°F
      TT-2,CH-2 chilled water supply temperature,sensor,°F
      XS-1,CH-1 status,status,
      XS-2,CH-2 status,status,
      """,
    controller: """
      CHLR1_CHWST,AI,degF
      CHLR2_CHWST,AI,degF
      CHLR1_STS,BI,
      CHLR2_STS,BI,
      """,
    confirmed: "TT-1,CHLR1_CHWST",
  }

  expect files.rows(:unused) == ""
}

test "PUMP is learned as the machine, though P comes after the number" with scenarios {
  files = Files {
    schedule: """
      PT-1,P-1 discharge pressure,sensor,psi
      PT-2,P-2 discharge pressure,sensor,psi
      XS-1,P-1 status,status,
      XS-2,P-2 status,status,
      """,
    controller: """
      PUMP1_DP,AI,psi
      PUMP2_DP,AI,psi
      PUMP1_STS,BI,
      PUMP2_STS,BI,
      """,
    confirmed: "PT-1,PUMP1_DP",
  }

  expect files.rows(:unused) == ""
}

test "a site code that's run into the machine's letters is learned with them" with scenarios {
  files = Files {
    schedule: """
      TT-1,Chiller 1 chilled water return temperature,sensor,°F
      TT-2,Chiller 1 condenser water return temperature,sensor,°F
      TT-3,Chiller 2 chilled water return temperature,sensor,°F
      TT-4,Chiller 2 condenser water return temperature,sensor,°F
      XS-1,Chiller 1 status,status,
      XS-2,Chiller 2 status,status,
      """,
    controller: """
      CUPCH01CHWRT,AI,degF
      CUPCH01CWRT,AI,degF
      CUPCH02CHWRT,AI,degF
      CUPCH01STS,BI,
      CUPCH02STS,BI,
      """,
    confirmed: "TT-2,CUPCH01CWRT",
  }

  expect files.rows(:missing) == "TT-4,Chiller 2 condenser water return temperature,measurement,°F,"
}

test "a name may put the function before the number" with scenarios {
  files = Files {
    schedule: """
      TT-1,Chiller 1 supply temperature,sensor,°F
      TT-2,Chiller 2 supply temperature,sensor,°F
      TT-3,Chiller 1 return temperature,sensor,°F
      TT-4,Chiller 2 return temperature,sensor,°F
      """,
    controller: """
      SWT1,AI,degF
      SWT2,AI,degF
      RWT1,AI,degF
      """,
    confirmed: "TT-1,SWT1",
  }

  expect files.run().stdout == """
    Pairs: 3
    id    description                   name  basis      relies_on  guesses
    TT-1  Chiller 1 supply temperature  SWT1  confirmed
    TT-2  Chiller 2 supply temperature  SWT2  round 1    1 2 3 4 5
    TT-3  Chiller 1 return temperature  RWT1  round 1    2 3 4 5

    Glossary: 6
    entry  controller  schedule     learned_from
    1      S           supply       SWT1
    2      W           water        SWT1
    3      T           temperature  SWT1
    4      n           chiller n    SWT1
    5      (nothing)   chiller      SWT1
    6      R           return       RWT1

    In doubt: 0

    Seemingly never installed: 1
    id    description                   kind         units  not_ruled_out
    TT-4  Chiller 2 return temperature  measurement  °F

    Unused controller names: 0

    """
}

test "the site code B1 isn't taken for boiler B-1, whose missing sensor is found" with scenarios {
  files = Files {
    schedule: """
      TT-1,B-1 supply temperature,sensor,°F
      TT-2,B-2 supply temperature,sensor,°F
      TT-3,B-1 return temperature,sensor,°F
      TT-4,B-2 return temperature,sensor,°F
      """,
    controller: """
      B1BLR01SWT,AI,degF
      B1BLR02SWT,AI,degF
      B1BLR02RWT,AI,degF
      """,
    confirmed: "TT-2,B1BLR02SWT",
  }

  expect files.rows(:missing) == "TT-3,B-1 return temperature,measurement,°F,"
}
