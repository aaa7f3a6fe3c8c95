#!/bin/sh
# Runs the built program on a real file, which would leave a trace if it were ever executed.
set -eu

cat > wells.py <<'END'
open("executed", "w")
def classify(pressure):
    if pressure < 40:
        return "low"
    elif pressure > 40:
        return "high"
END
cp wells.py original

cat > expected <<'END'
wells.py:3: classify: has gaps
  gap: pressure == 40
    sample: pressure=40
END

code=0
"$PROGRAM" wells.py classify --range pressure=0..120 > out || code=$?
test "$code" = 1
diff expected out
test ! -e executed
cmp wells.py original

code=0
"$PROGRAM" wells.py classify --range 'pressure=0..<40' > out || code=$?
test "$code" = 1
grep -qx '  unreachable line 5: pressure > 40' out

# A report that couldn't be written isn't a pass, or a finding.
if test -c /dev/full; then
    code=0
    "$PROGRAM" wells.py classify --range pressure=0..120 > /dev/full 2> errors || code=$?
    test "$code" = 2
    grep -q 'the report is incomplete' errors
fi

"$PROGRAM" --help | grep -q usage
