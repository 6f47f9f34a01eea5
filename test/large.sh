#!/bin/sh
# Runs the built program, $PROGRAM, on a large town: 30 districts, 15 overlays, over 2,400 rules
# and 5,000 variances. Each run takes well under a second, so one that hits its limit has blown up.
set -eu

awk 'BEGIN {
  printf "districts d0"; for (d = 1; d < 30; d++) printf ", d%d", d
  printf "\noverlays highest first: o0"; for (o = 1; o < 15; o++) printf ", o%d", o
  print "\ngrandfathering \"G\" parcel lot: number"
  for (m = 0; m < 20; m++) print "building m" m ": number"

  # Each district tightens every limit three times. One limit in five is a share of the lot.
  for (d = 0; d < 30; d++) for (a = 0; a < 4; a++) {
    print "district d" d " from " 1900 + 30 * a + d "-01-01"
    for (m = 0; m < 20; m++)
      print "rule \"" d "." a "." m "\" sets r" m ": m" m " <= " 60 - 10 * a (m % 5 ? "" : "% of lot")
  }

  for (o = 0; o < 15; o++)
    print "overlay o" o " from " 1990 + o "-01-01 rule \"o" o "\" replaces r" o ": m" o " <= 25"
  for (v = 0; v < 5000; v++)
    print "variance \"V" v "\" for parcel \"" v "\" from 2020-01-01 relaxes \"7.3.19\" to m19 <= 70"
}' > town

# Takes some facts, and the verdict that they should get.
check() {
  echo "parcel \"1\" as of 2027-01-06 district = d7 $1" > proposal
  code=0
  timeout 50 "$PROGRAM" town proposal > out || code=$?
  head -n 1 out | grep -q -- ": $2\$" || { echo "expected $2, got $code: $(head -n 1 out)"; exit 1; }
}

unchanged=$(awk 'BEGIN { for (m = 0; m < 20; m++) print "proposed.m" m " = unchanged" }')
check "built = 1900-01-01 $unchanged" compliant
check "no existing building proposed.m19 = 70.01" noncompliant
check "" 'undetermined, missing built, o0, .*, lot, .*, proposed.m19'

# The same town, but the lot and the use have dates, and in one overlay a house is exempt from r1.
sed 's/parcel lot: number/& since lot_created/' town > dated
echo 'building use: one of house, bar since use_began
  overlay o0 from 1990-01-01 rule "houses" replaces r1: waived when use is house' >> dated
mv dated town
bar="built = 1900-01-01 $unchanged existing.use = bar proposed.use = unchanged"
check "$bar lot_created = 1900-01-01 use_began = 1900-01-01" compliant
check "$bar use_began = 2020-01-01 o0 = yes existing.m1 = 61" noncompliant
check "" 'undetermined, missing built, o0, .*, lot, lot_created, .*, use_began'

# The use is sized too, one exception asks when it began, and only a bar could once exceed m2.
sed 's/^building m3: number/& since enlarged/; s/since use_began/& sized by m3/' town > sized
echo 'district d7 from 1907-01-01 rule "bars" sets r2: m2 <= 90 when use is bar
  district d7 from 1997-01-01 rule "old" sets r4: waived when use_began < 1950-01-01
  rule "uses" sets uses: use is house' >> sized
cp sized town
bar="$unchanged existing.use = bar proposed.use = unchanged lot_created = 1900-01-01"
check "$bar built = 1900-01-01 use_began = 1900-01-01 enlarged = 1900-01-01" compliant
check "$bar built = 1900-01-01 use_began = 1900-01-01 enlarged = 2020-01-01" noncompliant
check "$bar built = 1910-01-01 use_began = 1990-01-01 existing.m2 = 80" noncompliant
check "" 'undetermined, missing built, o0, .*, enlarged, .*, use_began'

# A rule for corner lots outranks the others, so the rights of a lot that became one start again.
echo 'parcel corner: yes or no
  district d7 from 1997-01-01 rule "corners" sets r6: m6 <= 20 when corner is yes' >> town
corner="$bar built = 1900-01-01 use_began = 1900-01-01 enlarged = 1900-01-01 existing.m6 = 21"
check "$corner corner = yes corner was no before 1996-12-31" compliant
check "$corner corner = yes corner was no before 1997-01-01 o6 = no" noncompliant
check "corner was no before 1997-01-01" 'undetermined, missing built, o0, .*, use_began, corner'

# The town has rates, and each m is a count. First every rate is per dwelling, and then each is per
# the m before it, in a chain and in a ring.
for shape in star chain ring; do
  awk -v shape=$shape '
    /^building m0/ { print "building units: count" }
    /^building m/ { sub(/number/, "count") }
    /^rule "[0-9]/ {
      split($2, cited, /[."]/); m = cited[4]
      base = shape == "ring" ? "m" (m + 19) % 20 : shape == "chain" && m > 0 ? "m" (m - 1) : "units"
      sub(/<=.*/, "<= 1." (4 - cited[3]) " per " base)
    }
    { print }' sized > town
  check "$bar built = 1900-01-01 use_began = 1900-01-01 enlarged = 1900-01-01 proposed.units = unchanged" compliant
  check "no existing building no other overlays proposed.units = 9 proposed.m0 = 9 proposed.m1 = 10" noncompliant
  check "" 'undetermined, missing built, o0, .*, proposed.m19, .*, use_began'
  cp town $shape
done

# The last four towns again, but each m is a number with a tolerance.
for shape in sized star chain ring; do
  awk '
    /^building m/ { sub(/count/, "number") }
    { print }
    END { for (m = 0; m < 20; m++) print "tolerance \"T\" forgives m" m " by 0.25" }' $shape > town
  new=$(awk 'BEGIN { for (m = 0; m < 20; m++) if (m != 5) print "proposed.m" m " = 0" }')
  check "no existing building no other overlays lot = 0 proposed.use = house $new proposed.m5 = 0.25" compliant
  check "no existing building o5 = yes proposed.m5 = 25.26" noncompliant
  check "" 'undetermined, missing built, o0, .*, proposed.m19, .*, use_began'
done
