#!/bin/sh
# Runs the built program on four plants of 2,160 points, and checks each answer. Three are one campus:
# as it's listed, with thousands of facts, and with tags. The last has its numbers at the names' end,
# and remarks in its descriptions.
set -eu

# A campus with every 37th sensor missing, and one pair confirmed for each family.
awk 'BEGIN {
  split("Chiller,Chilled water pump,Condenser water pump,Cooling tower", family, ",")
  split("CH CHWP CDWP CT", family_code)
  split("evaporator oil motor", part); split("EV O M", part_code)
  split("supply return bearing", place); split("S R BRG", place_code)
  split("temperature pressure alarm", what); split("T P ALM", what_code); split("F psi -", unit)
  print "id,description,kind,units" > "schedule.csv"
  print "name,kind,units" > "controller.csv"
  print "id,name" > "confirmed.csv"
  for (f = 1; f <= 4; f++) for (n = 1; n <= 20; n++)
    for (a = 1; a <= 3; a++) for (b = 1; b <= 3; b++) for (c = 1; c <= 3; c++) {
      id = "P" ++count
      name = sprintf("B1%s%02d%s%s%s", family_code[f], n + f, part_code[a], place_code[b], what_code[c])
      print id "," family[f] " " n " " part[a] " " place[b] " " what[c] ",AI," unit[c] > "schedule.csv"
      if (n * a * b * c == 1) print id "," name > "confirmed.csv"
      if (count % 37 == 0) { print id > "expected-missing"; continue }
      print name ",AI," unit[c] > "controller.csv"
      print id, name > "expected-pairs"
    }
}'

"$PROGRAM" schedule.csv controller.csv confirmed.csv > report
sed -n '/^Pairs/,/^$/p' report | sed -n 's/^\(P[0-9][0-9]*\) .* \(B1[A-Z0-9]*\) .*/\1 \2/p' | diff expected-pairs -
sed -n '/^Seemingly/,/^$/p' report | sed -n 's/^\(P[0-9][0-9]*\) .*/\1/p' | diff expected-missing -

# The same campus with no kinds or units, another site code, and a twin for every name. Thousands of
# facts make up for that, so the pairs are the same.
awk 'BEGIN {
  print "name,kind,units" > "vague.csv"
  print "fact,controller,value\nsite,B1,\nsite,B2,\nmeans,BRG,bearing\nmeans,EV,evaporator"
  print "units,*T,F\nunits,*P,psi"
}
NR == FNR { id[$2] = $1; next }
FNR > 1 {
  twin = "B2" substr($1, 3)
  print $1 ",AV," > "vague.csv"
  print twin ",AV," > "vague.csv"
  print "kind,*" substr($1, 3) ",AI"
  print "not," twin "," id[$1]
}' expected-pairs FS=, controller.csv > known.csv

"$PROGRAM" --known known.csv schedule.csv vague.csv confirmed.csv > report
sed -n '/^Pairs/,/^$/p' report | sed -n 's/^\(P[0-9][0-9]*\) .* \(B[12][A-Z0-9]*\) .*/\1 \2/p' | diff expected-pairs -

# The same campus with a name for every point's tag as well. The tags take every point that isn't
# confirmed, even those that were missing.
{ cat controller.csv; awk -F, 'NR > 1 { print "p_" substr($1, 2) "," $3 "," $4 }' schedule.csv; } > tags.csv
awk -F, 'NR == FNR { confirmed[$1] = $2; next }
FNR > 1 { print $1, ($1 in confirmed ? confirmed[$1] " confirmed" : "p_" substr($1, 2) " tag") }' \
  confirmed.csv schedule.csv > expected-pairs

"$PROGRAM" --csv pairs schedule.csv tags.csv confirmed.csv > report
awk -F, 'NR > 1 { print $1, $3, $4 }' report | diff expected-pairs -

# 2,160 points on one family of machines, whose numbers end their names and are one too high. Every
# tenth machine's descriptions have a remark, so those points are in doubt over their own names.
awk 'BEGIN {
  split("zone temperature,flow,speed,power", what, ","); split("ZT FLW SPD KW", code); split("F gpm Hz kW", unit)
  print "id,description,kind,units" > "schedule.csv"
  print "name,kind,units" > "controller.csv"
  print "id,name\nP1,FC_ZT2" > "confirmed.csv"
  count = 0
  for (n = 1; n <= 540; n++) for (c = 1; c <= 4; c++) {
    id = "P" ++count
    name = "FC_" code[c] (n + 1)
    remark = n % 10 == 0 ? " (by the vendor via its own gateway and wiring)" : ""
    print id ",Fan coil " n " " what[c] remark ",AI," unit[c] > "schedule.csv"
    print name ",AI," unit[c] > "controller.csv"
    print id, name > (remark == "" ? "expected-pairs" : "expected-doubts")
  }
}'

"$PROGRAM" schedule.csv controller.csv confirmed.csv > report
sed -n '/^Pairs/,/^$/p' report | sed -n 's/^\(P[0-9][0-9]*\) .* \(FC_[A-Z0-9]*\) .*/\1 \2/p' | diff expected-pairs -
sed -n '/^In doubt/,/^$/p' report | sed -n 's/^\(P[0-9][0-9]*\) .*)  *\(FC_[A-Z0-9]*\).*/\1 \2/p' | diff expected-doubts -
