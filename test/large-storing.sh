#!/bin/sh
# Runs the built program on a recipe that boxes and stores thousands of leftovers.
set -eu

names=$(cat "$(dirname "$0")/names.awk")
count=3000
printf '[foods]\n豚肉\n[seasonings]\n塩\n[bowls]\n容器\n[portions]\n1/2: 半量\nrest: 余った\n' > words
printf '[actions]\nput: 入れる\nadd: 加える\ncook: 焼く\nstore: 保存する\n' >> words

# Each step adds half of one ingredient and stores the rest. No step adds any of the salt.
awk -v count="$count" "$names"'
  BEGIN {
    print "材料\n豚肉\n塩"
    for (i = 0; i < count; i++) print name(i)
    print "作り方\n豚肉を焼く。"
    for (i = 0; i < count; i++) print name(i) "の半量を加える。余ったら容器に入れて保存する。"
    print "余った塩は保存できます。"
  }' > recipe

code=0
"$PROGRAM" -d words --trace recipe > out || code=$?
[ "$code" = 1 ]
[ "$(grep -c ': 1/2 of .* -> stored$' out)" -eq "$count" ]
[ "$(grep -v -e ' -> ' out)" = "recipe:3:1: problem: 塩 is never added [never-added]" ]
