#!/bin/sh
# Runs the built program on a recipe with thousands of ingredients, steps and bowls.
set -eu

names=$(cat "$(dirname "$0")/names.awk")
count=3000
printf '[foods]\n豚肉\n[seasonings]\n塩\n[bowls]\nボウル\n[actions]\nput: 入れる\nadd: 加える\n' > words

# Each step puts one ingredient in a bowl of its own, adds that to the pork with a share of the
# salt, and the last share of salt is never added.
awk -v count="$count" "$names"'
  BEGIN {
    print "材料\n豚肉\n★塩"
    for (i = 0; i < count; i++) print name(i)
    print "作り方\nボウルに豚肉を入れる。"
    for (i = 0; i < count; i++) {
      printf "別のボウルに%sを入れ、豚肉に%sと★の1/%d", name(i), name(i), count + 1
      print "を加える。"
    }
  }' > recipe

code=0
"$PROGRAM" -d words recipe > out || code=$?
[ "$code" = 1 ]
echo "recipe:3:2: problem: 1/3001 of 塩 is left after step 3001 and never added [partly-added]" | diff - out
