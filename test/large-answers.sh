#!/bin/sh
# Asks, answers and checks again, on a recipe with thousands of wordings, and on thousands of recipes.
set -eu

names=$(cat "$(dirname "$0")/names.awk")
count=3000
printf '[foods]\n豚肉\n[seasonings]\n塩\n[actions]\nadd: 加える\n' > words

# Each food is listed by a longer name than its step has. Each small recipe has one such food.
awk -v count="$count" "$names"'
  BEGIN {
    print "材料\n豚肉\n塩"
    for (i = 0; i < count; i++) print name(i) "粉"
    print "作り方"
    for (i = 0; i < count; i++) {
      print "奥で、豚肉に" katakana(i) "を加える。"
      file = "small" i
      print "材料\n豚肉\n" name(i) "粉\n作り方\n奥で、豚肉に" katakana(i) "を加える。" > file
      close(file)
    }
  }' > recipe

"$PROGRAM" -d words --ask recipe small* > sheet
[ "$(head -n 1 sheet)" = "奥 = ? # 3001 submissions, first recipe:3005" ]
[ "$(wc -l < sheet)" -eq $((2 + 3 * count)) ]

sed -e 's/^奥 = ?/奥 = -/' -e 's/= ? /= /' sheet > answers
code=0
"$PROGRAM" -d words --answers answers recipe small* > out || code=$?
[ "$code" = 1 ]
echo "recipe:3:1: problem: 塩 is never added [never-added]" | diff - out
