// Runs the command on names that are their points' tags on the drawings.
import server/scenarios
import ../main { Files }

// Three names are tags, and two have to be read.
const partly_tagged = Files {
  schedule: """
    TT-101,Chiller 1 supply temperature,sensor,°F
    FT-101,Chiller 1 flow,sensor,gpm
    TT-201,Chiller 2 supply temperature,sensor,°F
    FT-201,Chiller 2 flow,sensor,gpm
    TT-001,Outside air temperature,sensor,°F
    """,
  controller: """
    CH1_SWT,AI,degF
    CH2_SWT,AI,degF
    FT101,AI,gpm
    FT201,AI,gpm
    TT001,AI,degF
    """,
  confirmed: "TT-101,CH1_SWT",
}

test "names that are tags are paired with nothing confirmed" with scenarios {
  files = Files {
    schedule: """
      TT-101,Chiller 1 supply temperature,sensor,°F
      TT-102,Chiller 1 return temperature,sensor,°F
      FT101,Chiller 1 flow,sensor,gpm
      PDT 7,Chilled water differential pressure,sensor,psi
      XS-411,Chilled water pump 1 status,status,
      """,
    controller: """
      XS411,BI,
      tt101,AI,degF
      TT_102,AI,degF
      FT-101,AI,gpm
      PDT.7,AI,psi
      """,
  }

  expect files.run().stdout == """
    Pairs: 5
    id      description                          name    basis  relies_on  guesses
    TT-101  Chiller 1 supply temperature         tt101   tag
    TT-102  Chiller 1 return temperature         TT_102  tag
    FT101   Chiller 1 flow                       FT-101  tag
    PDT 7   Chilled water differential pressure  PDT.7   tag
    XS-411  Chilled water pump 1 status          XS411   tag

    Glossary: 0

    In doubt: 0

    Seemingly never installed: 0

    Unused controller names: 0

    """
}

test "a name that's only like a tag, or an id that's no tag, is matched as any other"
    with scenarios {
  files = Files {
    schedule: """
      TT-101,Chiller 1 supply temperature,sensor,°F
      7,Makeup flow,sensor,gpm
      OAT,Outside air temperature,sensor,°F
      XS-411,Chilled water pump 1 status,status,
      """,
    controller: """
      TT0101,AI,degF
      TT101A,AI,degF
      AI_TT101,AI,degF
      7,AI,gpm
      OAT,AI,degF
      xs 411,BI,
      """,
  }

  expect files.rows(:pairs) == """
    "OAT","Outside air temperature","OAT","spelling","","O=outside, A=air, T=temperature"
    XS-411,Chilled water pump 1 status,xs 411,tag,,
    """
}

test "a tag splits its digits where the id does, if both split them" with scenarios {
  files = Files {
    schedule: """
      TT-1-11,Lobby temperature,sensor,°F
      TT-11-1,Library temperature,sensor,°F
      TT-2-12,Kitchen temperature,sensor,°F
      TT-3-12,Garage temperature,sensor,°F
      """,
    controller: """
      TT_11_1,AI,degF
      TT1.11,AI,degF
      TT212,AI,degF
      TT31.2,AI,degF
      """,
  }

  expect files.rows(:pairs) == """
    TT-1-11,Lobby temperature,TT1.11,tag,,
    TT-11-1,Library temperature,TT_11_1,tag,,
    TT-2-12,Kitchen temperature,TT212,tag,,
    """
}

test "a tag may follow a site code that's named" with scenarios {
  files = Files {
    schedule: """
      TT-101,Chiller 1 supply temperature,sensor,°F
      B1-FT-101,Chiller 1 flow,sensor,gpm
      XS-411,Chilled water pump 1 status,status,
      """,
    controller: """
      B1_TT101,AI,degF
      B1FT101,AI,gpm
      B2_XS411,BI,
      """,
    facts: "site,B1,",
  }

  expect files.rows(:pairs) == """
    TT-101,Chiller 1 supply temperature,B1_TT101,tag,,
    B1-FT-101,Chiller 1 flow,B1FT101,tag,,
    """
}

test "the tag counts for more than the description" with scenarios {
  files = Files {
    schedule: """
      TT-101,Chiller 1 supply temperature,sensor,°F
      TT-201,Chiller 2 supply temperature,sensor,°F
      """,
    controller: """
      CH1_SWT,AI,degF
      CH2_SWT,AI,degF
      TT101,AI,degF
      """,
    confirmed: "TT-201,CH2_SWT",
  }

  expect files.rows(:unused) == "CH1_SWT,measurement,degF"
}

test "a pair by tag takes its usual place in the table" with scenarios {
  expect partly_tagged.rows(:pairs) == """
    TT-101,Chiller 1 supply temperature,CH1_SWT,confirmed,,
    FT-101,Chiller 1 flow,FT101,tag,,
    TT-201,Chiller 2 supply temperature,CH2_SWT,round 1,1 2 3 4 5,
    FT-201,Chiller 2 flow,FT201,tag,,
    TT-001,Outside air temperature,TT001,tag,,
    """
}

test "a pair by tag adds nothing to the glossary" with scenarios {
  expect partly_tagged.rows(:glossary) == """
    1,CH,chiller,CH1_SWT
    2,S,supply,CH1_SWT
    3,W,water,CH1_SWT
    4,T,temperature,CH1_SWT
    5,n,chiller n,CH1_SWT
    """
}

test "a name that's paired by its tag doesn't renumber the pumps" with scenarios {
  files = Files {
    schedule: """
      P-0,Header pressure,sensor,psi
      XS-1,Pump 1 status,status,
      XS-2,Pump 2 status,status,
      """,
    controller: """
      P0,AI,psi
      P1_STS,BI,
      """,
  }

  expect files.rows(:missing) == "XS-2,Pump 2 status,measurement,,"
}

test "a tag that's tied, uncertain or wrong in kind is in doubt, each for its own reason"
    with scenarios {
  files = Files {
    schedule: """
      TT-101,Supply temperature,sensor,°F
      FT-101,Bypass flow,sensor,gpm
      PT-101,Header pressure,sensor,psi
      """,
    controller: """
      TT101,AI,degF
      TT_101,AI,degF
      FT101,AV,gpm
      BYP_FLW,AI,gpm
      PT101,AO,psi
      """,
  }

  expect files.rows(:doubts) == """
    TT-101,Supply temperature,"TT101, TT_101","the name can be read more than one way, or has a rival"
    FT-101,Bypass flow,FT101,"the name reads well, but its kind or units are uncertain"
    PT-101,Header pressure,PT101,"the name reads well, but its kind or units are wrong"
    """
}
