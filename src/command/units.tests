// Runs the command on points whose units may or may not be the same thing.
import server/scenarios
import ../main { Files, refused }

test "head in ft and speed in % are paired with psi and Hz only if they're confirmed"
    with scenarios {
  files = Files {
    schedule: """
      PT-1,Pump 1 head,sensor,ft
      ST-1,Pump 1 speed,sensor,%
      PT-2,Pump 2 head,sensor,ft
      ST-2,Pump 2 speed,sensor,%
      """,
    controller: """
      P1_HEAD,AI,psi
      P1_SPD,AI,Hz
      P2_HEAD,AI,psi
      P2_SPD,AI,Hz
      """,
    confirmed: """
      PT-1,P1_HEAD
      ST-1,P1_SPD
      """,
  }

  expect files.rows(:doubts) == """
    PT-2,Pump 2 head,P2_HEAD,"the name reads well, but its kind or units are uncertain"
    ST-2,Pump 2 speed,P2_SPD,"the name reads well, but its kind or units are uncertain"
    """
  mixed_up = Files { ..files, confirmed: "ST-1,P1_HEAD" }
  expect mixed_up.run() == refused(
    `k: line 2: "ST-1" (measurement, %) can't be paired with "P1_HEAD" (measurement, psi)`
  )
}

test "a chiller's power and energy aren't its cooling load" with scenarios {
  files = Files {
    schedule: """
      FT-1,Chiller 1 flow,sensor,gpm
      JT-1,Chiller 1 power,sensor,kW
      JQ-1,Chiller 1 energy,sensor,kWh
      JT-2,Chiller 2 power,sensor,kW
      """,
    controller: """
      CH1_FLW,AI,gpm
      CH1_KW,AI,kW
      CH1_TONS,AI,tons
      CH1_KWH,AI,kWh
      CH1_TONHR,AI,ton-hr
      CH2_KW,AI,kW
      CH2_MBH,AI,MBH
      """,
    confirmed: "FT-1,CH1_FLW",
  }

  expect files.rows(:unused) == """
    CH1_TONS,measurement,tons
    CH1_TONHR,measurement,ton-hr
    CH2_MBH,measurement,MBH
    """
}

test "kW is paired with tons only if it's confirmed" with scenarios {
  files = Files {
    schedule: """
      QT-1,Chiller 1 load,sensor,kW
      QT-2,Chiller 2 load,sensor,kW
      QT-3,Chiller 3 load,sensor,MBH
      """,
    controller: """
      CH1_LOAD,AI,tons
      CH2_LOAD,AI,tons
      CH3_LOAD,AI,tons
      """,
    confirmed: "QT-1,CH1_LOAD",
  }

  expect files.rows(:doubts) == """
    QT-2,Chiller 2 load,CH2_LOAD,"the name reads well, but its kind or units are uncertain"
    """
}
