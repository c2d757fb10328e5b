#!/bin/sh
# Runs the built program on thousands of foods that are trimmed, stored whole and named with brackets.
set -eu

names=$(cat "$(dirname "$0")/names.awk")
count=3000
printf '[foods]\n豚肉\n[actions]\nadd: 加える\ncook: 焼く\ndiscard: 切り落とす\nstore: 保存する\n' > words
printf '[fillers]\n先 火\n' >> words

# Each step trims and stores one food. Every other one is then added, by its step's number.
awk -v count="$count" "$names"'
  BEGIN {
    print "材料\n豚肉"
    for (i = 1; i <= count; i++) print name(i)
    print "作り方"
    for (i = 1; i <= count; i++) print name(i) "の先を切り落として保存する。"
    print "豚肉を焼く。"
    for (i = 2; i <= count; i += 2) print "火が通ったら" name(i) "(" i ")を加える。"
  }' > recipe

code=0
"$PROGRAM" -d words recipe > out || code=$?
[ "$code" = 1 ]
[ "$(grep -c 'problem: .* is prepared in step [0-9]*[13579] but never added' out)" -eq $((count / 2)) ]
[ "$(wc -l < out)" -eq $((count / 2)) ]
