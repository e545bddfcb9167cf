// Runs the command with a file of what the engineer already knows.
import server/scenarios { CommandResult }
import ../main { Files, refused, spec_example }

// Every point has its own name, and there's no other.
const two_chillers = Files {
  schedule: """
    TT-101,Chiller 1 supply temperature,sensor,°F
    TT-102,Chiller 1 return temperature,sensor,°F
    TT-201,Chiller 2 supply temperature,sensor,°F
    TT-202,Chiller 2 return temperature,sensor,°F
    """,
  controller: """
    CH1_SWT,AI,degF
    CH1_RWT,AI,degF
    CH2_SWT,AI,degF
    CH2_RWT,AI,degF
    """,
}

fn run_knowing(rows: Text) -> CommandResult { Files { ..spec_example, facts: rows }.run() }

test "a file with no facts, or with patterns that match nothing, changes nothing" with scenarios {
  expect run_knowing(each("", "kind,BLR*,command\nunits,BLR*,psi")) == spec_example.run()
}

test "a mistake in a fact stops the run, and names the file and the line" with scenarios {
  (row, message) = each(
    ("unit,*,psi", `"unit" isn't a fact: use kind, units, means, site or not`),
    (",*,psi", "the fact is blank"),
    ("kind,,AI", "the controller is blank"),
    ("kind,*,", "the value is blank"),
    ("units,,psi", "the controller is blank"),
    ("units,*, ", "the value is blank"),
    ("means,,supply", "the controller is blank"),
    ("means,LVG,", "the value is blank"),
    ("means,LVG_T,supply", `"LVG_T" has something other than letters`),
    ("means,L T,supply", `"L T" has something other than letters`),
    ("means,CH1,chiller", `"CH1" has something other than letters`),
    ("means,CH,chiller 1", `"chiller 1" has a number`),
    ("means,CH,chiller two", `"chiller two" has a number`),
    ("means,CH,99999999999999999999", `"99999999999999999999" has a number`),
    ("means,CH,the sensor", `"the sensor" has no word that a name could stand for`),
    ("means,CH,%", `"%" has no word that a name could stand for`),
    ("not,,T1", "the controller is blank"),
    ("not,B1CH01SWT,", "the value is blank"),
    ("not,B1CH01SWT,t1", `"t1" isn't in the schedule`),
    ("not,b1ch01swt,T1", `"b1ch01swt" isn't in the controller's list`),
    ("NOT,B1CH02SWT,T2", `"B1CH02SWT" is also confirmed for "T2"`),
    ("site,,", "the controller is blank"),
    ("site,B1,main", "a site has no value: its code goes under controller"),
    ("kind,*,AV", `"AV" isn't a kind to fill in: use measurement, command, or a type such as AI`),
    ("kind,*,up", `"up" isn't a kind to fill in: use measurement, command, or a type such as AI`),
  )
  expect run_knowing("kind,*,AI\n{row}") == refused("f: line 3: {message}")
}

test "a kind is filled in where the controller's list has AV or the like" with scenarios {
  files = Files {
    schedule: """
      TT-101,Chiller 1 supply temperature,sensor,°F
      TC-101,Chiller 1 supply temperature setpoint,setpoint,°F
      TT-201,Chiller 2 supply temperature,sensor,°F
      TC-201,Chiller 2 supply temperature setpoint,setpoint,°F
      """,
    controller: """
      CH1_SWT,AV,degF
      CH1_SWT_SP,AV,degF
      CH2_SWT,AV,degF
      CH2_SWT_SP,AV,degF
      CH1_DMD_SP,AV,kW
      CH1_SPD,AV,Hz
      CH1_ISO_VLV,BO,
      AHU1_MODE,MV,
      """,
    confirmed: "TT-101,CH1_SWT",
    facts: """
      kind,*_sp,command
      Kind,CH*,AI
      kind,BLR*,command
      """,
  }

  expect files.rows(:unused) == """
    CH1_DMD_SP,command,kW
    CH1_SPD,measurement,Hz
    CH1_ISO_VLV,command,
    AHU1_MODE,either,
    """
}

test "units are filled in where they're blank, and are checked like any others" with scenarios {
  files = Files {
    schedule: """
      TT-101,Chiller 1 supply temperature,sensor,°F
      FT-101,Chiller 1 flow,sensor,gpm
      FT-201,Chiller 2 flow,sensor,gpm
      FT-301,Chiller 3 flow,sensor,gpm
      TT-201,Chiller 2 supply temperature,sensor,°F
      TT-301,Chiller 3 supply temperature,sensor,°F
      """,
    controller: """
      CH1_SWT,AI,degF
      CH2_SWT,AI,degF
      CH3_SWT,AI,
      CH1_FLW,AI,
      CH2_FLW,AI,no-units
      CH3_FLW,AI,psi
      """,
    confirmed: "TT-101,CH1_SWT",
    facts: """
      units,*FLW,gpm
      units,SWT,degF
      """,
  }

  expect files.rows(:doubts) == """
    FT-301,Chiller 3 flow,CH3_FLW,"the name reads well, but its kind or units are wrong"
    TT-301,Chiller 3 supply temperature,CH3_SWT,"the name reads well, but its kind or units are uncertain"
    """
}

test "a confirmed name is never filled in" with scenarios {
  files = Files {
    schedule: "TC-101,Chiller 1 supply temperature setpoint,setpoint,°F",
    controller: "CH1_SWT_SP,AV,",
    confirmed: "TC-101,CH1_SWT_SP",
    facts: """
      kind,*,measurement
      units,*,psi
      """,
  }

  expect files.rows(:pairs) == "TC-101,Chiller 1 supply temperature setpoint,CH1_SWT_SP,confirmed,,"
}

test "a name is read from just after its site code, and printed whole" with scenarios {
  files = Files {
    schedule: """
      TT-101,Chiller 1 supply temperature,sensor,°F
      TT-102,Chiller 1 return temperature,sensor,°F
      TT-201,Chiller 2 supply temperature,sensor,°F
      TT-202,Chiller 2 return temperature,sensor,°F
      TT-001,Outside air temperature,sensor,°F
      JT-101,Chiller 1 power,sensor,kW
      """,
    controller: """
      B1CH01SWT,AI,degF
      B1CH01RWT,AI,degF
      B1CH02SWT,AI,degF
      B1CH02RWT,AI,degF
      B1CUP_OAT,AI,degF
      B12CH01KW,AI,kW
      """,
    facts: """
      site,b1,
      site,B1CUP,
      """,
  }

  expect files.rows(:unused) == "B12CH01KW,measurement,kW"
}

test "a site code makes no glossary entry, even from a confirmed name" with scenarios {
  expect run_knowing("site,B1,").stdout.contains("""
    Glossary: 5
    entry  controller  schedule     learned_from
    1      CH          chiller      B1CH02SWT
    2      S           supply       B1CH02SWT
    3      W           water        B1CH02SWT
    4      T           temperature  B1CH02SWT
    5      n           chiller n    B1CH02SWT
    """)
}

test "given meanings open the glossary, once each, and aren't learned again" with scenarios {
  files = Files {
    schedule: """
      TT-001,Outside air temperature,sensor,°F
      MT-001,Outside air humidity,sensor,%RH
      """,
    controller: """
      AMB_T,AI,degF
      AMB_HUM,AI,%RH
      """,
    confirmed: "TT-001,AMB_T",
    facts: """
      means,amb,The outside air
      means,T,temperature
      means,LVG,supply
      means,AMB,outside air
      """,
  }

  expect files.rows(:glossary) == """
    1,AMB,outside air,given
    2,T,temperature,given
    3,LVG,supply,given
    4,HUM,humidity,AMB_HUM
    """
}

test "given meanings pair names that don't spell their words" with scenarios {
  files = Files {
    schedule: """
      XS-101,Chiller 1 status,status,
      XA-101,Chiller 1 alarm,alarm,
      JT-101,Chiller 1 power,sensor,kW
      XS-201,Chiller 2 status,status,
      XA-201,Chiller 2 alarm,alarm,
      JT-201,Chiller 2 power,sensor,kW
      """,
    controller: """
      CH1_RUN,BI,
      CH1_FLT,BI,
      CH1_KW,AI,kW
      CH2_RUN,BI,
      CH2_FLT,BI,
      CH2_KW,AI,kW
      CH2_LOCAL,BI,
      """,
    confirmed: "JT-101,CH1_KW",
    facts: """
      means,RUN,status
      means,FLT,alarm
      """,
  }

  expect files.rows(:unused) == "CH2_LOCAL,measurement,"
}

test "meanings from another site lose no pair" with scenarios {
  files = Files {
    ..two_chillers,
    facts: """
      means,LVG,supply
      means,ENT,return
      """,
  }

  expect files.rows(:pairs) == """
    "TT-101","Chiller 1 supply temperature","CH1_SWT","spelling","","CH=chiller, S=supply, W=water, T=temperature, 1=chiller 1"
    "TT-102","Chiller 1 return temperature","CH1_RWT","spelling","","CH=chiller, R=return, W=water, T=temperature, 1=chiller 1"
    "TT-201","Chiller 2 supply temperature","CH2_SWT","spelling","","CH=chiller, S=supply, W=water, T=temperature, 2=chiller 2"
    "TT-202","Chiller 2 return temperature","CH2_RWT","spelling","","CH=chiller, R=return, W=water, T=temperature, 2=chiller 2"
    """
}

test "a meaning from another site doesn't make a sensor never installed" with scenarios {
  files = Files {
    schedule: "TT-101,Chiller 1 supply temperature,sensor,°F",
    controller: "CH1_LWT,AI,degF",
    facts: "means,LVG,supply",
  }

  expect files.rows(:doubts)
    == "TT-101,Chiller 1 supply temperature,CH1_LWT,only part of the name can be read"
}

test "a meaning holds back a short guess once any name has its letters" with scenarios {
  files = Files {
    ..two_chillers,
    controller: "{two_chillers.controller}\nHx_Lvg_Pr,AI,psi",
    facts: """
      means,LVG,supply
      means,ENT,return
      """,
  }

  expect files.rows(:doubts) == """
    TT-101,Chiller 1 supply temperature,CH1_SWT,"the name can be read more than one way, or has a rival"
    TT-201,Chiller 2 supply temperature,CH2_SWT,"the name can be read more than one way, or has a rival"
    """
}

// CH02_SWT is as good as CH2_SWT for chiller 2's supply temperature.
const with_twin = Files {
  ..two_chillers,
  controller: """
    CH1_SWT,AI,degF
    CH1_RWT,AI,degF
    CH2_SWT,AI,degF
    CH02_SWT,AI,degF
    CH2_RWT,AI,degF
    """,
  confirmed: """
    TT-101,CH1_SWT
    TT-102,CH1_RWT
    """,
}

test "a rejected name is no rival, and doesn't keep its point from being never installed"
    with scenarios {
  files = Files {
    ..with_twin,
    facts: """
      not,CH02_SWT,TT-201
      not,CH2_RWT,TT-202
      """,
  }

  expect files.rows(:missing) == "TT-202,Chiller 2 return temperature,measurement,°F,CH02_SWT"
}

test "a pair can't be both confirmed and rejected" with scenarios {
  files = Files {
    ..with_twin,
    facts: """
      means,LVG,supply
      not,CH1_RWT,TT-102
      """,
  }

  expect files.run() == refused(`f: line 3: "CH1_RWT" is also confirmed for "TT-102"`)
}
