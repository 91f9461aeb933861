#!/bin/sh
# Builds the library for C, and runs the small caller and the tests in C.
set -eu

work=$(mktemp -d)
trap 'rm -rf "$work"' EXIT

stet build --lib c bubbles.stet -o "$work"
stet build examples/sample_scan.stet -o "$work/sample_scan"
for source in examples/read_sheet.c test/from_c.c; do
  cc -O2 -Wall -Wextra -Werror -iquote "$work" -iquote examples "$source" "$work/libbubbles.a" \
    -pthread -o "$work/$(basename "$source" .c)"
done

cd "$work"
cat > expected <<'END'
scan.pgm: turned -176 degrees
   1: B D - * ? ? B C D E A B C D E A B C D E A B C D E
  26: A B C D E A B C D E A B C D E A B C D E A B C D E
  51: A B C D E A B C D E A B C D E A B C D E A B C D E
  76: A B C D E A B C D E A B C D E A B C D E A B C D E
  review 5: faint mark at E
  review 6: partial mark at C
END

for dpi in 600 100 200; do
  ./sample_scan scan.pgm "$dpi"
  ./read_sheet scan.pgm > printed
  sed 's/, near pixel.*//' printed | diff expected -
done

./from_c scan.pgm

# Ticks are answers with --ticks, and go for review without it.
./sample_scan ticked.pgm 200 ticked
./read_sheet --ticks ticked.pgm > printed
diff - printed <<'END'
ticked.pgm: turned -176 degrees
   1: A B C D E A B C D E A B C D E A B C D E A B C D E
  26: A B C D E A B C D E A B C D E A B C D E A B C D E
  51: A B C D E A B C D E A B C D E A B C D E A B C D E
  76: A B C D E A B C D E A B C D E A B C D E A B C D E
END
./read_sheet ticked.pgm > printed
test "$(tr -cd '?' < printed | wc -c)" -eq 100
test "$(grep -c '^  review .*: partial mark' printed)" -eq 100

for switch in "" --ticks; do
  status=0
  ./read_sheet $switch > printed 2> errors || status=$?
  test "$status" = 2
  test ! -s printed
  echo "usage: read_sheet [--ticks] SCAN.pgm..." | diff - errors
done

# A damaged sheet has a line that says what it lacks.
for damage in torn labeled "torn labeled"; do
  ./sample_scan damaged.pgm 200 $damage
  ./read_sheet damaged.pgm | grep 'damaged:'
done > printed
diff - printed <<'END'
  damaged: corner 3 lost
  damaged: 10 rings missing
  damaged: corner 3 lost, 10 rings missing
END

# A bad sheet is reported, and doesn't stop the batch.
./sample_scan coarse.pgm 60
head -c 1000 scan.pgm > short.pgm
status=0
./read_sheet coarse.pgm short.pgm expected scan.pgm > printed 2> errors || status=$?
test "$status" = 1
sed 's/, near pixel.*//' printed | diff expected -
diff - errors <<'END'
coarse.pgm: the scan is too blurred, or has under 12 pixels across a bubble
short.pgm: the file is cut short
expected: not a binary PGM file
END

# A sheet isn't lost unnoticed, whether it's the second in its file or its answers can't be written.
cat scan.pgm scan.pgm > two.pgm
status=0
./read_sheet two.pgm > printed 2> errors || status=$?
test "$status" = 1
test ! -s printed
echo "two.pgm: the file goes on after its image" | diff - errors

if [ -e /dev/full ]; then
  status=0
  ./read_sheet scan.pgm > /dev/full 2> errors || status=$?
  test "$status" = 1
  echo "read_sheet: the answers couldn't be written" | diff - errors
fi

# Some programs end the file with a newline.
echo >> scan.pgm
./read_sheet scan.pgm > printed
sed 's/, near pixel.*//' printed | diff expected -
