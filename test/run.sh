#!/bin/sh
# Tests the output and exit codes of the built program, $PROGRAM. It runs in an empty folder.
set -eu

cat > town <<'END'
districts R1
grandfathering "§9"
building height: number
district R1 from 1960-01-01
  rule "§1" sets tall: height <= 35
END

# Takes a height, the exit code that it should get, and a line that the report should have.
check() {
  code=0
  echo "parcel \"7\" as of 2027-01-06 no existing building proposed.height = $1" | "$PROGRAM" town - > out 2>&1 || code=$?
  if [ "$code" != "$2" ] || ! grep -qF -- "$3" out; then
    echo "height $1: expected exit code $2 and '$3', but got $code and: $(cat out)"
    exit 1
  fi
}

check 35 0 'meets §1'
check 35.01 1 'violates §1'
check unknown 3 'undetermined, missing proposed.height'
check tall 2 'must be a number'

echo 'tolerance "§8" forgives height by 0.25' >> town
check 35.08 0 'but is within §8 (tolerance: height by 0.25)'
check 35.26 1 'violates §1'
check '34 to 35.26' 3 'undetermined, missing proposed.height'

echo 'tolerance "§8" forgives height by 1' >> town
check 35 2 'already has a tolerance'
