// Runs the command on plants whose two lists number their machines differently.
import server/scenarios
import ../main { Files }

test "a sensor whose name ends with its machine's confirmed number isn't called never installed"
    with scenarios {
  files = Files {
    schedule: """
      FT-1,Chiller 1 flow,sensor,gpm
      JT-1,Chiller 1 power,sensor,kW
      XS-2,Pump 1 status,status,
      JT-2,Pump 1 power,sensor,kW
      """,
    controller: """
      CH_FLW_11,AI,gpm
      CH_KW_11,AI,kW
      P_STS_1,BI,
      P_KW_1,AI,kW
      """,
    confirmed: """
      FT-1,CH_FLW_11
      XS-2,P_STS_1
      """,
  }

  expect files.rows(:doubts) == """
    JT-1,Chiller 1 power,CH_KW_11,"the name reads well, but the numbering is unknown"
    """
}

test "TWR11 for tower 1 cell 1 leaves the other cells in doubt, each over its own digits first"
    with scenarios {
  files = Files {
    schedule: """
      SC-1,Tower 1 cell 1 speed,command,%
      XS-1,Tower 1 cell 1 status,status,
      SC-2,Tower 1 cell 2 speed,command,%
      SC-3,Tower 2 cell 1 speed,command,%
      """,
    controller: """
      TWR11_SPD,AO,%
      TWR11_STS,BI,
      TWR12_SPD,AO,%
      TWR21_SPD,AO,%
      """,
    confirmed: "SC-1,TWR11_SPD",
  }

  expect files.rows(:doubts) == """
    SC-2,Tower 1 cell 2 speed,"TWR12_SPD, TWR21_SPD","the name reads well, but the numbering is unknown"
    SC-3,Tower 2 cell 1 speed,"TWR21_SPD, TWR12_SPD","the name reads well, but the numbering is unknown"
    """
}

test "pumps A and B, confirmed as P1 and P2, don't take each other's sensors" with scenarios {
  files = Files {
    schedule: """
      XS-1,Pump A status,status,
      XS-2,Pump B status,status,
      FT-1,Pump A flow,sensor,gpm
      """,
    controller: """
      P1_STS,BI,
      P2_STS,BI,
      P2_FLW,AI,gpm
      """,
    confirmed: """
      XS-1,P1_STS
      XS-2,P2_STS
      """,
  }

  expect files.rows(:pairs) == """
    XS-1,Pump A status,P1_STS,confirmed,,
    XS-2,Pump B status,P2_STS,confirmed,,
    """
}
