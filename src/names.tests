test "a name is cut at digits, separators and changes of case" {
  expect cut("B1CH02SWT").spaced == "b 1 ch 02 swt"
  expect cut("/plant.CH-2__swt ").spaced == "plant ch 2 swt"
  expect cut("CHWPump1RunStatus").spaced == "chw pump 1 run status"
  expect cut("KÄLTE_1").spaced == "kälte 1"
  expect cut("--").runs.is_empty()
}

test "a number has a value and a stem" {
  name = cut("7_CH02.3")
  expect name.runs.map(run => run.number) == [7, none, 2, 3]
  expect [name.stem(0), name.stem(2), name.stem(3)] == ["", "ch", ""]
  expect cut("99999999999999999999").runs[0].number is none
}

test "the runs are the words of the spaced name" (text: Text) {
  name = cut(text)
  expect name.runs.size == name.spaced.words().count()
  for run, word in name.spaced.words().list() { expect name.run_text(run) == word }
}

test "letters that are given a meaning aren't cut at a change of case" {
  unbroken = Set.of<Text>(["dp", "onoff", "onoffsts", "st"])
  expect cut("CH1dP_OnOffCmd.OnOffSts", unbroken).spaced == "ch 1 dp onoff cmd onoffsts"
  expect cut("D_P ChwsTemp dPump", unbroken).spaced == "d p chws temp d pump"
}
