// Runs the command on descriptions that have more than a machine and its function.
import server/scenarios
import ../main { Files }

test "a remark's number isn't the machine's, so it puts no other machine's name in doubt"
    with scenarios {
  files = Files {
    schedule: """
      FT-1,Chiller 1 flow,sensor,gpm
      FT-2,Chiller 2 flow by others with a magnetic insertion meter,sensor,gpm
      FT-4,Chiller 4 flow (see note 3),sensor,gpm
      XS-3,Chiller 3 status,status,
      """,
    controller: """
      CH1_FLW,AI,gpm
      CH2_FLW,AI,gpm
      CH3_FLW,AI,gpm
      CH3_STS,BI,
      """,
    confirmed: "FT-1,CH1_FLW",
  }

  expect files.rows(:doubts)
    == "FT-2,Chiller 2 flow by others with a magnetic insertion meter,CH2_FLW,only part of the name can be read"
}
