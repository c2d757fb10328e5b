# Reviews
Since fixed: bugs 2 and 5 of the first review, bugs 1, 2 and 7 of the second, and "Stored whole by a mere 'can be stored'".

## 2027-01-07, at d98ead8
Tried on the built program, with dictionary.txt:
- About 230 recipes by hand: wordings for storing, tips before and after a use, amounts and units, trimming and
  draining, lines that look like headings or step numbers, and most of README.md's Limits.
- Sheets with brackets, emoji and full-width `＝`, answered and checked again. Those worked.
- An empty submission, one cut short, two in one file, 3,000 steps (0.06 s) and 7,000 files in a run (3 s).
- 281,000 random recipes, with no panic or hang. An unedited sheet for 1,000 of them changed no note.

Below, ` / ` is a line break. The list goes under 材料, and the steps under 作り方. Numbered rules are NOTES.md's.

### Bugs, worst first
**1. Draining throws away a food that's measured in cups or spoons, if the dictionary lacks it.**
- List: `マカロニ 1カップ / きゅうり 1本 / マヨネーズ 大さじ2`
- Steps: `1. 鍋でマカロニをゆで、湯を切る。 / 2. ボウルにきゅうりとマヨネーズを入れて混ぜる。 / 3. 器に盛る。`
- Right: the マカロニ is set aside and forgotten, as it's reported to be with `マカロニ 100g`. NOTES.md says that
  draining keeps the food, and that pasta that's drained and never used is reported.
- Got: no note, and exit 0. The trace has `マカロニ -> discarded`. The sound recipe, with `ボウルにマカロニときゅうりと…`
  in step 2, gets `problem: マカロニ is used again, but none is left after step 1`, and exit 1.

**2. Trimming a food throws all of it away.**
- List: `豚肉 200g / にんじん 1本`
- Steps: `1. にんじんは上下を切り落とす。 / 2. フライパンで豚肉とにんじんを焼き、器に盛る。`
- Right: no problem, since only the ends are cut off. Wording that can't be followed may get a question (rule 5).
- Got: `problem: にんじん is used again, but none is left after step 1`, and exit 1. If step 2 forgets the にんじん,
  there's no note (rule 6). `にんじんは1cm切り落とす`, `食パンは周りを切り落とす` and `オクラは先を切り落とす` get
  the same problem.

**3. `にんじんを除く材料` (all but the carrot) throws the carrot away.**
- List: `豚肉 200g / にんじん 1本 / 塩 小さじ1`
- Steps: `1. にんじんを除く材料を鍋に入れて煮る。 / 2. にんじんを加え、器に盛る。`
- Right: no problem, since it means `にんじん以外の材料`. At most a question.
- Got: `problem: にんじん is used again, but none is left after step 1`, and exit 1. So does `にんじんを除いた材料`.
  With just `2. 器に盛る。` there's no note, though 以外 gets `にんじん is never added`.

**4. A tip on leftover sauce hides a sauce that's made and never used.**
- List: `豚肉 200g / 砂糖 大さじ2 / しょうゆ 大さじ2`
- Steps: `1. 豚肉に砂糖の半量としょうゆの半量をもみ込む。 / 2. ボウルで残りの砂糖と残りのしょうゆを混ぜてタレを作る。 /
  3. 豚肉を焼き、器に盛る。 / 4. 余ったタレは保存できます。`
- Right: the タレ never reaches the dish. README.md says "A sauce that no step has used any of is still forgotten",
  and so does the first question in NOTES.md. It's reported if the タレ also has a みりん that step 1 doesn't use.
- Got: no note, and exit 0. The trace has all of the タレ going to `stored`.

**5. A food that's frozen, then thawed and forgotten, gets no note.**
- List: `豚肉 200g / 玉ねぎ 1個`
- Steps: `1. 豚肉を冷凍する。 / 2. 豚肉を解凍して切る。 / 3. 玉ねぎを炒め、器に盛る。`
- Right: the 豚肉 never reaches the dish (rule 6). Step 2 has taken it out again, so it's not kept for another day.
  It's reported if step 1 says `豚肉は冷凍しておく`.
- Got: no note, and exit 0. The same goes for `1. 保存袋に豚肉としょうゆを入れて冷凍する。 / 2. ①を解凍する。`

**6. A decimal at the start of a line is taken for a step's number, and the amount changes.**
- List: `豚肉 200g / 玉ねぎ 1個 / 牛乳 3カップ`
- Steps, with no numbers: `1.5カップの牛乳を鍋に入れる。 / 豚肉と玉ねぎと残りの牛乳を加える。 / 器に盛る。`
- Right: no problem. Each line is a step, and the first takes half of the 牛乳. It could be step 1 with 5カップ, but
  no other line has a number, and a note that rests on a guess is a question.
- Got: `problem: this takes 5/3 of 牛乳, which is more than there is`, a second use, and exit 1. Likewise
  `1.5cm幅に玉ねぎを切る。` makes all of the lines one step, so a later ① gets "there's no step 1 before this".

### For the owner to decide
These may be deliberate, but each can let a faulty recipe pass or fail a sound one.

A forgotten food gets no note:
- **After a closing `余ったら冷凍できます`,** which a reader takes to be about the dish. With `砂糖の半量を加える。 /
  器に盛る。` before it, it stores the forgotten half of the sugar.
- **In a group that's partly used.** With 砂糖, しょうゆ and 酢 under `【タレ】`, the steps `しょうゆと砂糖を混ぜる`,
  `①を加える` and `余ったタレは保存できます` store the forgotten 酢. It's reported if step 1 says `タレを作る`.
- **Stored whole by a mere "can be stored".** README.md names `タレは保存できます`. It goes for the main food too:
  after `ボウルでひき肉と玉ねぎをこねる。冷凍保存できます。`, a recipe that serves only oil and ketchup passes.
- **Below a remark in the list** that starts with ポイント, such as `※ポイント 国産がおすすめ` or `ポイント：国産がおすすめ`.
  The rest of the list isn't read, and nothing says so unless a step names one of those foods.
- **In README.md's other Limits,** each of which I saw: in a marinade, lying together, taken for a heading, `油は捨てる`,
  on a plate, and taken for a remark (`豚肉 200g ナンプラー 大さじ1`).

A sound recipe gets a note:
- **A problem** for `ミリンいれたら` and `玉ねぎがしんなりしたら`, as README.md says. The first goes against SPEC.md's
  "only a question".
- **A second use** for a step that only looks back: `2. 玉ねぎを加える。 / 3. 玉ねぎを加えたら、器に盛る。`
- **A question** for everyday ways to store: `余った分は…`, `冷蔵で保存できます`, `常温で保存する`, `冷凍もできます` and
  `残りのタレは冷凍保存。` So does a used-up sauce that's packed in one step and stored in the next.

Also, `全て少々を切った豚肉大さじ1と切り、` takes 0.2 s if it's repeated 40 times, and 4.4 s at 80. No cook writes that,
but a submission that did would hold up a whole run.

## 2027-01-08, at 844f140
The code is the same as for the review above, whose bugs aren't repeated here. The notation is the same too.
Tried on the built program, with dictionary.txt:
- About 140 recipes by hand: marks and brackets in a step, families, names that are listed twice, several names or
  amounts on a line, portions of a mixture, which pan is meant, unknown verbs, tips and odd step numbers.
- The examples in NFD, in full width, with CR, double-spaced and with wrapped lines.
- Shift JIS, UTF-16, a BOM, a link, a folder, the program piped into itself, odd answers, and a dictionary that's
  empty or cut short. Those showed no bug.
- 2,000 ingredients, a sentence of 20,000 verbs and a line of 100,000 characters. Each took under 0.2 s.

### Bugs, worst first
**1. `①の野菜` takes vegetables that step 1 never had, and can leave the ones that it did.**
- List: `豚肉 200g / 玉ねぎ 1個 / にんじん 1本 / キャベツ 2枚`
- Steps: `1. 玉ねぎとにんじんを切る。 / 2. 豚肉を炒め、①の野菜を加える。 / 3. 器に盛る。`
- Right: `キャベツ is never added` (rule 6), which is what `①を加える` gets.
- Got: no note, and exit 0. The trace has the キャベツ going in at step 2.
- A sound recipe fails: `1. フライパンで玉ねぎとにんじんを炒めて取り出す。 / 2. 豚肉を炒め、①の野菜を戻す。 /
  3. 器に盛り、キャベツを添える。` gets `problem: the mixture of 玉ねぎ、にんじん is set aside in step 1 and never reaches
  the dish`, and exit 1. So does `炒めた野菜を戻す`, but `①を戻す` gets no note.
- So does a name that's listed twice. With `豚肉 200g / 玉ねぎ 1個 / 【ソース】 / 玉ねぎ 1/4個 / しょうゆ 大さじ1`, the steps
  `1. フライパンで玉ねぎを炒めて取り出す。 / 2. 豚肉を焼き、①の玉ねぎを戻す。 / 3. ソースを加え、器に盛る。` get two
  problems: the 玉ねぎ never reaches the dish, and the ソース's is used again.

**2. A step that says `砂糖(A)`, just as the list does, uses sugar twice.**
- List: `卵黄 2個 / 砂糖(A) 20g / 卵白 2個 / 砂糖(B) 40g`
- Steps: `1. ボウルに卵黄と砂糖(A)を入れて混ぜる。 / 2. 別のボウルで卵白と砂糖(B)を泡立てる。 / 3. ①に②を加え、型に流して焼く。`
- Right: no note, as with `Aの砂糖` and `Bの砂糖`. Each is added once, and README.md gives `砂糖(A)` as a way to mark it.
- Got: `problem: A (砂糖) is used again, but none is left after step 1`, and exit 1. If step 1 forgets its sugar
  (`ボウルに卵黄を入れて混ぜる。`), there's no note (rule 6).
- Other brackets that only say what's meant get that problem too. With `豚肉 200g / ★しょうゆ 大さじ2 / ★みりん 大さじ2`,
  `1. 豚肉を炒める。 / 2. ★の調味料(しょうゆ、みりん)を加える。 / 3. 器に盛る。` gets it twice. `玉ねぎ(①)を加える` gets it
  after `1. 玉ねぎを切る。`

**3. A sauce that's never used gets no note if the food is cooked in the oven.**
- List: `豚肉 200g / ★しょうゆ 大さじ2 / ★みりん 大さじ2`
- Steps: `1. 小鍋で★を煮詰めてタレを作る。 / 2. 豚肉をオーブンで焼く。 / 3. 器に盛る。`
- Right: the タレ never reaches the dish (SPEC.md, rule 6), which is what `豚肉をフライパンで焼く` gets.
- Got: no note, and exit 0. The trace has `豚肉 -> 小鍋 #1`. Nor is there a note with `グリルで焼く`, `トースターで焼く` or
  `レンジで加熱する`.

**4. A food that's taken out onto kitchen paper stays in the pan.**
- List: `豚肉 200g / 玉ねぎ 1個`
- Steps: `1. フライパンで豚肉を炒めてキッチンペーパーに取る。 / 2. フライパンで玉ねぎを炒める。 / 3. 器に盛る。`
- Right: the 豚肉 is set aside and forgotten (rule 6). It's reported with `バットに取る`.
- Got: no note, and exit 0. The sound recipe, with `3. 豚肉を戻し、器に盛る。`, gets `problem: 豚肉 is used again, but
  none is left after step 1`, and exit 1. `キッチンペーパーの上にのせる` gets that problem too.

**5. `酒とみりん` in the list is one ingredient.**
- List: `豚肉 200g / 酒とみりん 各大さじ1`
- Steps: `1. 豚肉に酒をふる。 / 2. 豚肉を焼き、みりんを加え器に盛る。`
- Right: no note, as with `酒・みりん`. README.md says that a line may have several foods, and the dictionary has both.
- Got: `problem: みりん is used again, but none is left after step 1`, and exit 1. If step 2 forgets the みりん,
  there's no note (rule 6). `酒/みりん` goes wrong in both ways too.

**6. Only a part of a listed amount is counted, and it's taken as exact.**
- List: `鮭 2切れ / バター 10g+10g`
- Steps: `1. フライパンにバター10gを熱し、鮭を焼く。 / 2. バター10gを加え、器に盛る。`
- Right: no note, as with `バター 20g` (rule 2). At most a question, which is what `10g+5g` gets.
- Got: `problem: バター is used again, but none is left after step 1`, and exit 1. With just `2. 器に盛る。` the
  forgotten half gets no note (rule 6).
- These also get a problem when the steps take exactly what's listed: `バター 10g×2` (10g twice),
  `砂糖 大さじ1(下味用)、大さじ1(仕上げ用)` (大さじ1 twice), `砂糖 大さじ1杯半` (大さじ1/2, then 大さじ1),
  `牛乳 1カップと1/2` (1カップ, then 1/2カップ) and `鶏肉 2枚(1枚250g)` (500g).

**7. An unknown verb before `火が通ったら` gets a problem, and no question.**
- List: `豚肉 200g / 玉ねぎ 1個`
- Steps: `1. 豚肉を炒める。 / 2. 玉ねぎもソテーして火が通ったら器に盛る。`
- Right: only a question on ソテーして (SPEC.md, rule 5), which is what it gets with a 、 after it. Unlike README.md's
  `玉ねぎがしんなりしたら`, this has a verb of its own that adds the onion.
- Got: just `problem: 玉ねぎ is never added`, and exit 1. Likewise `玉ねぎもいれて火が通ったら`. `--ask` prints nothing,
  and the answer `ソテーして = 炒めて` changes nothing.

**8. A one-line tip hides all of the later steps, if they have no numbers.**
- List: `豚肉 200g / 玉ねぎ 1個`
- Steps: `豚肉を炒める。 / 【ポイント】強火で手早く / 玉ねぎを加え、器に盛る。`
- Right: no note (rule 9), as with `ポイント：強火で手早く` or with numbered steps. README.md only skips what's under
  a ポイント that stands alone.
- Got: `problem: 玉ねぎ is never added`, and exit 1. Likewise `※ポイント 強火で炒める`. An undefined ☆ below the tip gets
  no note. The review above saw the same in the list.

**9. `溶き卵` also takes the boiled eggs.**
- List: `ひき肉 200g / 卵 1個 / ゆで卵 2個`
- Steps: `1. ボウルでひき肉と溶き卵をこねる。 / 2. フライパンで焼き、器に盛る。`
- Right: `ゆで卵 is never added` (rule 6), which is what it gets if step 1 says 卵. The dictionary has all three as
  aliases, so a question would be fair.
- Got: no note, and exit 0. The trace has `ひき肉, 卵, ゆで卵 -> ボウル #1`.

### For the owner to decide
A faulty recipe gets no note:
- **One cut is named twice and the other never,** since they're aliases. With 豚ひき肉, 鶏ひき肉 and 塩 listed,
  `1. 豚ひき肉を炒める。 / 2. 豚ひき肉と塩を加え器に盛る。` passes.
- **An undefined group in a condition,** as in `★を加え、☆が煮立ったら器に盛る`. NOTES.md passes over such wording.

A sound recipe gets a problem:
- **A double-spaced list,** since a blank line ends a group. examples/hamburg-steak.txt with a blank line after each
  line has two of its 【ソース】 "never added".
- **Cooking in batches.** After `生地の1/4をフライパンに流して焼く。全部で4枚焼く。`, 3/4 "never reaches the dish".
- **Looking ahead.** After `★は最後に加える。`, the later `★を加え` is a second use.
- **`一度フライパンから取り除く`,** since 取り除く discards. A later `豚肉を戻し` is a second use.
