// Runs the command on names that are their points' tags on the drawings.
import server/scenarios
import ../main { Files }

test "a tag that's tied, uncertain or wrong in kind is in doubt, each for its own reason"
    with scenarios {
  files = Files {
    schedule: """
      TT-101,Supply temperature,sensor,°F
      FT-101,Bypass flow,sensor,gpm
      PT-101,Header pressure,sensor,psi
      """,
    controller: """
      TT101,AI,degF
      TT_101,AI,degF
      FT101,AV,gpm
      BYP_FLW,AI,gpm
      PT101,AO,psi
      """,
  }

  expect files.rows(:doubts) == """
    TT-101,Supply temperature,"TT101, TT_101","the name can be read more than one way, or has a rival"
    FT-101,Bypass flow,FT101,"the name reads well, but its kind or units are uncertain"
    PT-101,Header pressure,PT101,"the name reads well, but its kind or units are wrong"
    """
}
