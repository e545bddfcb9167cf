// Runs the command on descriptions that have more than a machine and its function.
import server/scenarios
import ../main { Files }

test "\"on\" after a quantity leads to a place" with scenarios {
  files = Files {
    schedule: """
      TT-1,Chiller 1 supply temperature,sensor,°F
      TT-2,Supply temperature on main header,sensor,°F
      FT-1,Flow on bypass,sensor,gpm
      PT-1,Differential pressure on secondary loop,sensor,psi
      XC-1,Chiller 1 on command,command,
      """,
    controller: """
      CH1_SWT,AI,degF
      MAIN_HDR_SWT,AI,degF
      BYP_FLW,AI,gpm
      SEC_LOOP_DP,AI,psi
      CH1_CMD,BO,
      CH1_ON_CMD,BO,
      """,
    confirmed: "TT-1,CH1_SWT",
  }

  expect files.rows(:unused) == "CH1_CMD,command,"
}

test "a remark in a description doesn't make its sensor never installed" with scenarios {
  files = Files {
    schedule: """
      FT-1,Chiller 1 flow,sensor,gpm
      XS-1,Chiller 1 status,status,
      FT-2,Chiller 2 flow (insertion magnetic meter by others),sensor,gpm
      FT-3,Chiller 3 flow (see drawing M-401),sensor,gpm
      FT-4,Chiller 4 flow - by chiller vendor via BACnet interface,sensor,gpm
      """,
    controller: """
      CH1_FLW,AI,gpm
      CH2_FLW,AI,gpm
      CH3_FLW,AI,gpm
      CH4_FLW,AI,gpm
      """,
    confirmed: "FT-1,CH1_FLW",
  }

  expect files.rows(:missing) == "XS-1,Chiller 1 status,measurement,,"
}

test "a remark's number isn't the machine's, so it puts no other machine's name in doubt"
    with scenarios {
  files = Files {
    schedule: """
      FT-1,Chiller 1 flow,sensor,gpm
      FT-2,Chiller 2 flow by others with a magnetic insertion meter,sensor,gpm
      FT-4,Chiller 4 flow (see note 3),sensor,gpm
      XS-3,Chiller 3 status,status,
      """,
    controller: """
      CH1_FLW,AI,gpm
      CH2_FLW,AI,gpm
      CH3_FLW,AI,gpm
      CH3_STS,BI,
      """,
    confirmed: "FT-1,CH1_FLW",
  }

  expect files.rows(:doubts)
    == "FT-2,Chiller 2 flow by others with a magnetic insertion meter,CH2_FLW,only part of the name can be read"
}
