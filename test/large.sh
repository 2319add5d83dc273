#!/bin/sh
# Runs the built program, $PROGRAM, on galleries far larger than a photographer's.
set -eu

# Prints this many photos, nearly all with different crops, so that the fractions get large.
cropped_photos() {
  awk -v count="$1" 'BEGIN {
    for (i = 1; i <= count; i++) printf "photo p%d %dx%d\n", i, 3000 + i * 7919 % 3001, 3200 + i * 613 % 997
  }'
}

# Checks that the most even layout of the file gallery names each of its photos once, in order.
expect_whole_layout() {
  "$PROGRAM" --top 1 gallery > out
  sed -n 's/  (.*)$//; s/.* px  //p' out | tr ' ' '\n' > shown
  awk '$1 == "photo" { print $2 }' gallery | cmp - shown
}

echo "many photos"
{ echo "screen 1920 rows 150-400 gap 8"; cropped_photos 100000; } > gallery
expect_whole_layout

echo "rows of any length"
{ echo "screen 3840 rows 1-10000"; cropped_photos 500; } > gallery
expect_whole_layout
grep -q ': 1,636,695,303,948,070,935,.*,794,688 layouts$' out  # 2^499

echo "one photo to blame among many"
{
  echo "screen 1920 rows 100-400"
  cropped_photos 20000 | sed 's/^photo p12345 .*/photo p12345 50x1/'
} > gallery
code=0
"$PROGRAM" gallery > out || code=$?
[ "$code" = 1 ]
[ "$(grep 'No valid rows' out)" = "  No valid rows can cover p12345 (photo 12345)" ]

echo "lone and fallback rows among many photos"
{
  echo "screen 1440 rows 290-310 gap 8 alone 400-2200 fallback 100-2200"
  cropped_photos 10000
  awk 'BEGIN { for (i = 50; i <= 10000; i += 100) printf "alone p%d\npair p%d p%d\n", i, i + 7, i + 8 }'
} > gallery
expect_whole_layout
[ "$(grep -c '(alone)$' out)" = 100 ]
grep -qx "  Fallback rows needed: $(grep -c '(fallback)$' out)" out

echo "lone photos that borrow the fallback range"
sed 's/ alone 400-2200//' gallery > borrowing
mv borrowing gallery
sed 1d out > with_alone
expect_whole_layout
sed 1d out | cmp - with_alone

echo "lone photos and a fallback range that isn't needed"
{
  cropped_photos 10000 | sed 's/^\(photo p[0-9]*50\) .*/\1 4x1/'
  awk 'BEGIN { for (i = 50; i <= 10000; i += 100) printf "alone p%d\n", i }'
} > photos
{ echo "screen 1440 rows 150-400 gap 8"; cat photos; } > gallery
expect_whole_layout
sed 1d out > without_fallback
{ echo "screen 1440 rows 150-400 gap 8 fallback 100-2200"; cat photos; } > gallery
expect_whole_layout
sed '1d; /^  Fallback rows needed: 0$/d' out | cmp - without_fallback

# Checks that the file photos soon gets the same report with a fallback range from 1 px as from 100.
expect_same_from_1_px() {
  screen="screen 3840 rows 240-420 alone 400-1000"
  { echo "$screen fallback 100-4500"; cat photos; } | "$PROGRAM" - | sed 's/100-4500/1-4500/' > expected
  { echo "$screen fallback 1-4500"; cat photos; } | timeout 20 "$PROGRAM" - > out
  cmp expected out
}

echo "a fallback range from 1 px that isn't needed"
cropped_photos 10000 > photos
expect_same_from_1_px
grep -qx "  Fallback rows needed: 0" out

echo "a fallback range from 1 px that's needed once"
printf 'photo hero 6x1\nphoto last 1x1\nalone hero\n' >> photos
expect_same_from_1_px
grep -qx "  Fallback rows needed: 1" out

echo "one shape in many sizes"
{ echo "screen 1920 rows 1-420"; cropped_photos 2500 | sed 's/ \([0-9]*\)x.*/ \1x\1/'; } > gallery
timeout 60 "$PROGRAM" gallery > out
[ "$(grep -c 'spread 0 px$' out)" = 3 ]
