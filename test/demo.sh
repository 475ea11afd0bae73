#!/bin/sh
# Draws each of the demo's sheets in both forms, which also shows that they fit the default budget.
set -eu

work=$(mktemp -d)
trap 'rm -r "$work"' EXIT
stet build demo/main.stet -o "$work/demo"

for recipe in "" serpentine bouquet; do
  "$work/demo" svg $recipe > "$work/sheet-$recipe.svg"
  "$work/demo" ppm $recipe > "$work/sheet-$recipe.ppm"
  test "$(grep -o '<polygon' "$work/sheet-$recipe.svg" | wc -l)" -eq 120
  test "$(wc -c < "$work/sheet-$recipe.ppm")" -eq 1620015

  # Every point is on the page.
  grep -oE -- '-?[0-9.]+,-?[0-9.]+' "$work/sheet-$recipe.svg" |
    awk -F , '$1 < 0 || $1 > 900 || $2 < 0 || $2 > 600 { off++ } END { exit off > 0 || NR == 0 }'
done

# No two are alike.
test "$(cksum "$work"/sheet-* | cut -d ' ' -f 1 | sort -u | wc -l)" -eq 6

for bad in "" "png" "bouquet" "svg peacock" "svg bouquet bouquet"; do
  status=0
  "$work/demo" $bad 2> /dev/null || status=$?
  test "$status" -eq 2
done
