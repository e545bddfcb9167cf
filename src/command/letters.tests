// Runs the command on names whose letters could be taken for the wrong words.
import server/scenarios
import ../main { Files }

test "the site code B1 isn't taken for boiler B-1, whose missing sensor is found" with scenarios {
  files = Files {
    schedule: """
      TT-1,B-1 supply temperature,sensor,°F
      TT-2,B-2 supply temperature,sensor,°F
      TT-3,B-1 return temperature,sensor,°F
      TT-4,B-2 return temperature,sensor,°F
      """,
    controller: """
      B1BLR01SWT,AI,degF
      B1BLR02SWT,AI,degF
      B1BLR02RWT,AI,degF
      """,
    confirmed: "TT-2,B1BLR02SWT",
  }

  expect files.rows(:missing) == "TT-3,B-1 return temperature,measurement,°F,"
}
