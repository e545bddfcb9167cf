// Runs the command on plants whose two lists number their machines differently.
import server/scenarios
import ../main { Files }

test "chillers that aren't in yet don't take the old chillers' sensors" with scenarios {
  files = Files {
    schedule: """
      TT-31,Chiller 3 supply temperature,sensor,°F
      TT-32,Chiller 3 return temperature,sensor,°F
      TT-41,Chiller 4 supply temperature,sensor,°F
      TT-42,Chiller 4 return temperature,sensor,°F
      XS-1,Cooling tower 1 fan status,status,
      XS-2,Cooling tower 2 fan status,status,
      TT-5,Pump 1 supply temperature,sensor,°F
      """,
    controller: """
      CH1_SWT,AI,degF
      CH1_RWT,AI,degF
      CH2_SWT,AI,degF
      CH2_RWT,AI,degF
      CT11_FAN_STS,BI,
      CT12_FAN_STS,BI,
      P1_SWT,AI,degF
      """,
    confirmed: "TT-5,P1_SWT",
  }

  expect files.rows(:unused) == """
    CH1_SWT,measurement,degF
    CH1_RWT,measurement,degF
    CH2_SWT,measurement,degF
    CH2_RWT,measurement,degF
    """
  expect files.rows(:doubts) == """
    TT-31,Chiller 3 supply temperature,"CH1_SWT, CH2_SWT","the name reads well, but the numbering is unknown"
    TT-32,Chiller 3 return temperature,"CH1_RWT, CH2_RWT","the name reads well, but the numbering is unknown"
    TT-41,Chiller 4 supply temperature,"CH1_SWT, CH2_SWT","the name reads well, but the numbering is unknown"
    TT-42,Chiller 4 return temperature,"CH1_RWT, CH2_RWT","the name reads well, but the numbering is unknown"
    """
}

test "a chiller that's there under an unforeseen number is in doubt" with scenarios {
  files = Files {
    schedule: """
      TT-11,Chiller 1 supply temperature,sensor,°F
      TT-12,Chiller 1 return temperature,sensor,°F
      TT-21,Chiller 2 supply temperature,sensor,°F
      TT-22,Chiller 2 return temperature,sensor,°F
      XS-1,Pump 1 status,status,
      XA-1,Pump 1 alarm,alarm,
      XS-2,Pump 2 status,status,
      XA-2,Pump 2 alarm,alarm,
      """,
    controller: """
      CH101_SWT,AI,degF
      CH101_RWT,AI,degF
      CH201_SWT,AI,degF
      CH201_RWT,AI,degF
      P1_STS,BI,
      P1_ALM,BI,
      P2_STS,BI,
      P3_STS,BI,
      P3_ALM,BI,
      """,
    confirmed: """
      TT-11,CH101_SWT
      XS-1,P1_STS
      """,
  }

  expect files.rows(:doubts) == """
    TT-21,Chiller 2 supply temperature,CH201_SWT,"the name reads well, but the numbering is unknown"
    TT-22,Chiller 2 return temperature,CH201_RWT,"the name reads well, but the numbering is unknown"
    """

  // Pump 2 has another pair, so pump 3's alarm doesn't put its own in doubt.
  expect files.rows(:missing) == "XA-2,Pump 2 alarm,measurement,,"
}

test "a chiller whose site code was taken for its number isn't called never installed"
    with scenarios {
  files = Files {
    schedule: """
      TT-11,Chiller 1 supply temperature,sensor,°F
      TT-12,Chiller 1 return temperature,sensor,°F
      TT-21,Chiller 2 supply temperature,sensor,°F
      TT-22,Chiller 2 return temperature,sensor,°F
      TT-31,Chiller 3 supply temperature,sensor,°F
      TT-32,Chiller 3 return temperature,sensor,°F
      JT-1,Chiller 1 power,sensor,kW
      JT-2,Chiller 2 power,sensor,kW
      JT-3,Chiller 3 power,sensor,kW
      """,
    controller: """
      C1EQ01SWT,AI,degF
      C1EQ01RWT,AI,degF
      C1EQ02SWT,AI,degF
      C1EQ02RWT,AI,degF
      C1EQ03SWT,AI,degF
      C1EQ03RWT,AI,degF
      """,
    confirmed: "TT-11,C1EQ01SWT",
  }

  expect files.rows(:missing) == """
    JT-1,Chiller 1 power,measurement,kW,
    JT-2,Chiller 2 power,measurement,kW,
    JT-3,Chiller 3 power,measurement,kW,
    """
}

test "C1_C1 doesn't show which number is the compressor's" with scenarios {
  files = Files {
    schedule: """
      IT-11,Compressor 1 of chiller 1 current,sensor,A
      IT-12,Compressor 2 of chiller 1 current,sensor,A
      IT-21,Compressor 1 of chiller 2 current,sensor,A
      """,
    controller: """
      C1_C1_AMPS,AI,A
      C1_C2_AMPS,AI,A
      C2_C1_AMPS,AI,A
      """,
    confirmed: "IT-11,C1_C1_AMPS",
  }

  expect files.rows(:unused) == """
    C1_C2_AMPS,measurement,A
    C2_C1_AMPS,measurement,A
    """
  expect files.rows(:doubts) == """
    IT-12,Compressor 2 of chiller 1 current,"C1_C2_AMPS, C2_C1_AMPS","the name reads well, but the numbering is unknown"
    IT-21,Compressor 1 of chiller 2 current,"C1_C2_AMPS, C2_C1_AMPS","the name reads well, but the numbering is unknown"
    """
}

test "C1_C2 shows which number is the compressor's, and its siblings follow" with scenarios {
  files = Files {
    schedule: """
      IT-11,Compressor 1 of chiller 1 current,sensor,A
      IT-12,Compressor 2 of chiller 1 current,sensor,A
      IT-21,Compressor 1 of chiller 2 current,sensor,A
      IT-22,Compressor 2 of chiller 2 current,sensor,A
      IT-23,Compressor 3 of chiller 2 current,sensor,A
      IT-13,Compressor 3 of chiller 1 current,sensor,A
      """,
    controller: """
      C1_C1_AMPS,AI,A
      C1_C2_AMPS,AI,A
      C2_C1_AMPS,AI,A
      C2_C2_AMPS,AI,A
      C2_C3_AMPS,AI,A
      C3_C1_AMPS,AI,A
      """,
    confirmed: "IT-12,C1_C2_AMPS",
  }

  expect files.rows(:unused) == "C3_C1_AMPS,measurement,A"
  expect files.rows(:pairs).contains("chiller 2 current,C2_C1_AMPS,")
  expect files.rows(:glossary)
    .lines()
    .any(row => row.ends_with(",Cn then Cn,chiller n then compressor n,C1_C2_AMPS"))

  // Numbers that aren't the schedule's own show no order, and so no offset.
  shifted = Files { ..files, confirmed: "IT-12,C3_C1_AMPS" }
  expect shifted.rows(:glossary)
    .contains(`,"C3 and C1, in some order",compressor 2 and chiller 1,C3_C1_AMPS`)
}

test "TWR11 for tower 1-1 shows no offset" with scenarios {
  files = Files {
    schedule: """
      SC-1,Tower 1-1 speed,command,%
      SC-2,Tower 1-2 speed,command,%
      SC-3,Tower 2-1 speed,command,%
      SC-4,Tower 2-2 speed,command,%
      """,
    controller: """
      TWR11_SPD,AO,%
      TWR12_SPD,AO,%
      TWR21_SPD,AO,%
      TWR22_SPD,AO,%
      """,
    confirmed: "SC-1,TWR11_SPD",
  }

  expect files.rows(:pairs) == "SC-1,Tower 1-1 speed,TWR11_SPD,confirmed,,"
}

test "TWR11 for tower 1 cell 1 leaves the other cells in doubt, each over its own digits first"
    with scenarios {
  files = Files {
    schedule: """
      SC-1,Tower 1 cell 1 speed,command,%
      XS-1,Tower 1 cell 1 status,status,
      SC-2,Tower 1 cell 2 speed,command,%
      SC-3,Tower 2 cell 1 speed,command,%
      """,
    controller: """
      TWR11_SPD,AO,%
      TWR11_STS,BI,
      TWR12_SPD,AO,%
      TWR21_SPD,AO,%
      """,
    confirmed: "SC-1,TWR11_SPD",
  }

  expect files.rows(:doubts) == """
    SC-2,Tower 1 cell 2 speed,"TWR12_SPD, TWR21_SPD","the name reads well, but the numbering is unknown"
    SC-3,Tower 2 cell 1 speed,"TWR21_SPD, TWR12_SPD","the name reads well, but the numbering is unknown"
    """
}

test "a confirmed number counts at the end of a name" with scenarios {
  files = Files {
    schedule: """
      FT-1,Chiller 1 flow,sensor,gpm
      JT-1,Chiller 1 power,sensor,kW
      FT-2,Chiller 2 flow,sensor,gpm
      JT-2,Chiller 2 power,sensor,kW
      """,
    controller: """
      CH_FLW1,AI,gpm
      CH_FLW2,AI,gpm
      CH_FLW3,AI,gpm
      CH_KW1,AI,kW
      """,
    confirmed: """
      FT-1,CH_FLW2
      FT-2,CH_FLW3
      """,
  }

  expect files.rows(:pairs) == """
    FT-1,Chiller 1 flow,CH_FLW2,confirmed,,
    FT-2,Chiller 2 flow,CH_FLW3,confirmed,,
    """
}

test "a sensor whose name ends with its machine's confirmed number isn't called never installed"
    with scenarios {
  files = Files {
    schedule: """
      FT-1,Chiller 1 flow,sensor,gpm
      JT-1,Chiller 1 power,sensor,kW
      XS-2,Pump 1 status,status,
      JT-2,Pump 1 power,sensor,kW
      """,
    controller: """
      CH_FLW_11,AI,gpm
      CH_KW_11,AI,kW
      P_STS_1,BI,
      P_KW_1,AI,kW
      """,
    confirmed: """
      FT-1,CH_FLW_11
      XS-2,P_STS_1
      """,
  }

  expect files.rows(:doubts) == """
    JT-1,Chiller 1 power,CH_KW_11,"the name reads well, but the numbering is unknown"
    """
  expect files.rows(:missing) == ""
  expect files.rows(:unused) == "CH_KW_11,measurement,kW"
}

test "pumps A and B, confirmed as P1 and P2, don't take each other's sensors" with scenarios {
  files = Files {
    schedule: """
      XS-1,Pump A status,status,
      XS-2,Pump B status,status,
      FT-1,Pump A flow,sensor,gpm
      """,
    controller: """
      P1_STS,BI,
      P2_STS,BI,
      P2_FLW,AI,gpm
      """,
    confirmed: """
      XS-1,P1_STS
      XS-2,P2_STS
      """,
  }

  expect files.rows(:pairs) == """
    XS-1,Pump A status,P1_STS,confirmed,,
    XS-2,Pump B status,P2_STS,confirmed,,
    """
}
