# Reviews

## 2027-01-07, at d98ead8
Tried on the built program, with dictionary.txt:
- About 230 recipes by hand: wordings for storing, tips before and after a use, amounts and units, trimming and
  draining, lines that look like headings or step numbers, and most of README.md's Limits.
- Sheets with brackets, emoji and full-width `＝`, answered and checked again. Those worked.
- An empty submission, one cut short, two in one file, 3,000 steps (0.06 s) and 7,000 files in a run (3 s).
- 281,000 random recipes, with no panic or hang. An unedited sheet for 1,000 of them changed no note.

Below, ` / ` is a line break. The list goes under 材料, and the steps under 作り方. Numbered rules are NOTES.md's.

### Bugs, worst first
**1. Draining throws away a food that's measured in cups or spoons, if the dictionary lacks it.**
- List: `マカロニ 1カップ / きゅうり 1本 / マヨネーズ 大さじ2`
- Steps: `1. 鍋でマカロニをゆで、湯を切る。 / 2. ボウルにきゅうりとマヨネーズを入れて混ぜる。 / 3. 器に盛る。`
- Right: the マカロニ is set aside and forgotten, as it's reported to be with `マカロニ 100g`. NOTES.md says that
  draining keeps the food, and that pasta that's drained and never used is reported.
- Got: no note, and exit 0. The trace has `マカロニ -> discarded`. The sound recipe, with `ボウルにマカロニときゅうりと…`
  in step 2, gets `problem: マカロニ is used again, but none is left after step 1`, and exit 1.

**2. Trimming a food throws all of it away.**
- List: `豚肉 200g / にんじん 1本`
- Steps: `1. にんじんは上下を切り落とす。 / 2. フライパンで豚肉とにんじんを焼き、器に盛る。`
- Right: no problem, since only the ends are cut off. Wording that can't be followed may get a question (rule 5).
- Got: `problem: にんじん is used again, but none is left after step 1`, and exit 1. If step 2 forgets the にんじん,
  there's no note (rule 6). `にんじんは1cm切り落とす`, `食パンは周りを切り落とす` and `オクラは先を切り落とす` get
  the same problem.

**3. `にんじんを除く材料` (all but the carrot) throws the carrot away.**
- List: `豚肉 200g / にんじん 1本 / 塩 小さじ1`
- Steps: `1. にんじんを除く材料を鍋に入れて煮る。 / 2. にんじんを加え、器に盛る。`
- Right: no problem, since it means `にんじん以外の材料`. At most a question.
- Got: `problem: にんじん is used again, but none is left after step 1`, and exit 1. So does `にんじんを除いた材料`.
  With just `2. 器に盛る。` there's no note, though 以外 gets `にんじん is never added`.

**4. A tip on leftover sauce hides a sauce that's made and never used.**
- List: `豚肉 200g / 砂糖 大さじ2 / しょうゆ 大さじ2`
- Steps: `1. 豚肉に砂糖の半量としょうゆの半量をもみ込む。 / 2. ボウルで残りの砂糖と残りのしょうゆを混ぜてタレを作る。 /
  3. 豚肉を焼き、器に盛る。 / 4. 余ったタレは保存できます。`
- Right: the タレ never reaches the dish. README.md says "A sauce that no step has used any of is still forgotten",
  and so does the first question in NOTES.md. It's reported if the タレ also has a みりん that step 1 doesn't use.
- Got: no note, and exit 0. The trace has all of the タレ going to `stored`.

**5. A food that's frozen, then thawed and forgotten, gets no note.**
- List: `豚肉 200g / 玉ねぎ 1個`
- Steps: `1. 豚肉を冷凍する。 / 2. 豚肉を解凍して切る。 / 3. 玉ねぎを炒め、器に盛る。`
- Right: the 豚肉 never reaches the dish (rule 6). Step 2 has taken it out again, so it's not kept for another day.
  It's reported if step 1 says `豚肉は冷凍しておく`.
- Got: no note, and exit 0. The same goes for `1. 保存袋に豚肉としょうゆを入れて冷凍する。 / 2. ①を解凍する。`

**6. A decimal at the start of a line is taken for a step's number, and the amount changes.**
- List: `豚肉 200g / 玉ねぎ 1個 / 牛乳 3カップ`
- Steps, with no numbers: `1.5カップの牛乳を鍋に入れる。 / 豚肉と玉ねぎと残りの牛乳を加える。 / 器に盛る。`
- Right: no problem. Each line is a step, and the first takes half of the 牛乳. It could be step 1 with 5カップ, but
  no other line has a number, and a note that rests on a guess is a question.
- Got: `problem: this takes 5/3 of 牛乳, which is more than there is`, a second use, and exit 1. Likewise
  `1.5cm幅に玉ねぎを切る。` makes all of the lines one step, so a later ① gets "there's no step 1 before this".

### For the owner to decide
These may be deliberate, but each can let a faulty recipe pass or fail a sound one.

A forgotten food gets no note:
- **After a closing `余ったら冷凍できます`,** which a reader takes to be about the dish. With `砂糖の半量を加える。 /
  器に盛る。` before it, it stores the forgotten half of the sugar.
- **In a group that's partly used.** With 砂糖, しょうゆ and 酢 under `【タレ】`, the steps `しょうゆと砂糖を混ぜる`,
  `①を加える` and `余ったタレは保存できます` store the forgotten 酢. It's reported if step 1 says `タレを作る`.
- **Stored whole by a mere "can be stored".** README.md names `タレは保存できます`. It goes for the main food too:
  after `ボウルでひき肉と玉ねぎをこねる。冷凍保存できます。`, a recipe that serves only oil and ketchup passes.
- **Below a remark in the list** that starts with ポイント, such as `※ポイント 国産がおすすめ` or `ポイント：国産がおすすめ`.
  The rest of the list isn't read, and nothing says so unless a step names one of those foods.
- **In README.md's other Limits,** each of which I saw: in a marinade, lying together, taken for a heading, `油は捨てる`,
  on a plate, and taken for a remark (`豚肉 200g ナンプラー 大さじ1`).

A sound recipe gets a note:
- **A problem** for `ミリンいれたら` and `玉ねぎがしんなりしたら`, as README.md says. The first goes against SPEC.md's
  "only a question".
- **A second use** for a step that only looks back: `2. 玉ねぎを加える。 / 3. 玉ねぎを加えたら、器に盛る。`
- **A question** for everyday ways to store: `余った分は…`, `冷蔵で保存できます`, `常温で保存する`, `冷凍もできます` and
  `残りのタレは冷凍保存。` So does a used-up sauce that's packed in one step and stored in the next.

Also, `全て少々を切った豚肉大さじ1と切り、` takes 0.2 s if it's repeated 40 times, and 4.4 s at 80. No cook writes that,
but a submission that did would hold up a whole run.
