# Recipe Step Checker

Follows the ingredients of a Japanese recipe through its bowls and pans, and leaves located notes on
anything that's never added, used twice, or set aside and forgotten.

Build it with `stet build`, which writes tmp/main, and run it like this:

    tmp/main --dictionary FILE [--answers FILE] [--trace | --ask] [RECIPE...]

With no RECIPE it reads standard input. `--trace` also prints where each step moves each ingredient.
It exits with 1 if there's a problem, with 2 if a file can't be read, and otherwise with 0.

```sh
tmp/main -d dictionary.txt <<'END'
材料
豚肉 200g
玉ねぎ 1個
砂糖 大さじ3
★しょうゆ 大さじ2
★みりん 大さじ2
作り方
1. フライパンで豚肉を焼いて取り出す。
2. 玉ねぎを炒め、砂糖の1/3と★を加える。
3. みりんと☆を加え、器に盛る。
END
```
```text
-:4:1: problem: 2/3 of 砂糖 is left after step 2 and never added [partly-added]
-:8:16: problem: 豚肉 is set aside in step 1 and never reaches the dish [set-aside]
-:10:4: problem: みりん is used again, but none is left after step 2 [used-twice]
-:10:8: problem: no ingredient is marked ☆ (the list has ★) [undefined-group]
```

The other notes are `never-added`, `not-in-dish` for a mixture, `not-listed` for a food that only the
steps have, and `unclear`. A note is a **question** and not a problem if it's about wording that
can't be followed, if such wording might explain it, or if it rests on a guess. Adding the quoted
word to the dictionary usually settles it, and so does answering it. Columns count characters.

## Answering the questions
Here b.txt gets only questions, since its 豚肉 isn't listed by that name and 鍋肌 is unknown:

```text
材料
豚ロース薄切り肉 200g
玉ねぎ 1個
しょうゆ 大さじ1
作り方
1. フライパンで豚肉を焼く。
2. 鍋肌からしょうゆを加え、器に盛る。
```

**Ask.** `--ask` prints a sheet in place of the notes. Say that a.txt has 鍋肌 too.

```sh
tmp/main -d dictionary.txt --ask a.txt b.txt > answers.txt
```
```text
鍋肌 = ? # 2 submissions, first a.txt:7
[b.txt]
豚肉 = ? 豚ロース薄切り肉 # b.txt:6
```

**Answer.** Edit the sheet. Deleting a `?` accepts its suggestion, and you may change or add wordings.

```text
鍋肌から = -
[b.txt]
豚肉 = 豚ロース薄切り肉 # b.txt:6
```

**Check again.** With `--ask` as well, this would print a sheet of what's still asked about.

```sh
tmp/main -d dictionary.txt --answers answers.txt b.txt
```
```text
b.txt:3:1: problem: 玉ねぎ is never added [never-added]
```

- **The file** is UTF-8, with lines of `WORDING = ANSWER`, and `#` starts a comment. Lines under `[b.txt]` are
  for the submission that notes call b.txt (`[-]` for standard input), and those above every heading are
  for all. A line with no `=` or an empty side, or a second, different answer in one section, is reported
  with its line. Nothing is checked then, and the exit code is 2.
- **ANSWER** is any wording that a step could have, such as `②` or `★の半量`. A lone `-` makes WORDING a
  filler, like 弱火, and a line whose answer starts with `?` is ignored.
- **Only sentences that get an `unclear` or `not-listed` question** without answers are reworded. Notes and
  traces still point into the submission as written, and what's in an answer points to its WORDING.
- **WORDING** matches letter for letter in any width, from left to right. The longest wins, and then the
  submission's own answer. It isn't matched inside a longer word of the dictionary or the list (カレー in
  カレールー), or inside an answer.
- **The sheet** has each wording of "what does … mean?" and of `not-listed`, unless it has `#` or `=`. A
  question leaves out spaces and brackets, but the sheet spells a wording as it's written, from its first
  character to its last (`ソテー(強め)する`). One that runs over a line break is one wording for each line. The sheet
  suggests a listed name if that's the only one with the wording's characters in order, counting katakana
  as hiragana. Wordings that several submissions have with no suggestion come first, commonest first.
  `--ask` exits with 0 whatever the notes would be, or with 2 if a submission can't be read.
- **An unknown word that's wholly inside an answer** (the 粗じお of `あらじお = 粗じお`) is on the next sheet as it is.
  Answering that line does nothing, so mend the first answer instead.

## Submissions
A submission is UTF-8 text, with the ingredients under a 材料 heading and the steps under 作り方.
examples/ has seven sound ones.

- **A line** may have several foods (`塩 こしょう 少々`, `豚肉 200g、ねぎ 1本`), or start with its amount
  (`大さじ1 砂糖`). A name that the dictionary lacks is an ingredient too, if it's between 、 and its
  own amount, or after an amount that starts the line. It might be a remark, so never adding it is only
  a question.
- **Groups** are marked on each line (`★砂糖`, `A 砂糖`, `砂糖(A)`, `砂糖 10g ★`), or by a heading (`【タレ】`,
  `【調味料A】`, `タレの材料`) that lasts until a blank line or the next heading. `A～C` means A, B and C.
- **A marked heading** (`■甘酢`) is a line with a mark, no amount and a name that the dictionary
  doesn't have as a food, with an ingredient straight below it, unless a line with an amount has the
  same mark. Steps may call the group by its name or its mark.
- **A heading's name** may say what a food is for, so `薬味に小ねぎをのせる` adds just the 小ねぎ. It may
  also be part of a verb, so `下味をつける` adds what's unused of `【下味】`.
- **Steps** are numbered (`1.`, `①`, `【1】`), or else each line is one. The numbers may start again
  after 下準備. `①を加える` adds what step 1 made, and `①～③` what steps 1 to 3 did. A tip such as
  `ポイント：強火で` is skipped, and so is all that's under a ポイント that stands alone.
- **`①の野菜`** means just the vegetables that step 1 handled, if it handled any, and so does `①の` before a name
  that's listed twice. `野菜を戻す` means just those that are set aside, if any are.
- **Brackets after a name** may say which is meant, and then add nothing more. `砂糖(A)` is `Aの砂糖`, `玉ねぎ(①)` is
  `①の玉ねぎ`, and `★の調味料(しょうゆ、みりん)` and `野菜(玉ねぎ、にんじん)` add each food once.
- **Portions** are fractions (`半量`, `1/3`, `3分の2`), amounts (`大さじ1` of a listed `大さじ3`) or `残り`.
  After `半分をつぶし、残りは輪切りにする`, `つぶしたバナナ` takes just the half that was mashed.
- **Trimming** only cuts a food, if a verb that discards takes just a place on it (`上下を`, `にんじんの先を`) or a length
  (`1cm`). The place has to be one of the dictionary's fillers. `にんじんの半量を切り落とす` discards that half.
- **Implied foods** count too. `玉ねぎが透き通るまで炒める` puts the onion in a pan that has no food yet, and
  `塩ゆでする` with `湯を切る` accounts for the listed water and salt.
- **A plate** is served by the bare `かける` of `醤油を煮詰め、かける`, even after `皿に取る`.
- **Leftovers** may be stored, by `残りのタレは冷蔵庫で保存する`, `玉ねぎの1/4は冷凍できます` or
  `余ったら保存容器に入れて保存する`. They get no note, and `--trace` shows them going to `stored`. If nothing
  is left over, such a sentence is only a tip. A sauce that no step has used any of is still forgotten.
- **What's stored whole** (`タレは冷蔵庫で保存する`, `豚肉は冷凍できます`) is forgotten too, unless a later step adds
  some of it. But a recipe that serves nothing may end by storing what it has made, even a sliced banana.

## Limits
The wording can't settle these. A forgotten food gets no note:
- **In a marinade.** After `なすとピーマンと醤油を入れて漬ける`, `なすを焼く` takes the ピーマン along.
- **Lying together.** After `バットになすとピーマンを並べる`, `なすを焼く` with no vessel cooks both. So does
  `なすがしんなりするまで炒める` after `なすとピーマンを切る`, unless a later step names the ピーマン.
- **Taken for a heading,** as ★ナンプラー is above ★酒 if neither has an amount. Adding the food to the
  dictionary settles it.
- **Thrown away.** `油は捨てる` discards a listed oil that no step uses or names again. Pouring off implied
  water discards what's unused of the listed 水, and of the 塩 of 塩ゆで, even if it was for something else.
- **Taken for a leftover.** A stored sauce counts as one if some of each of its ingredients is used elsewhere.
- **Stored at the end.** If nothing is served, all that's been cut or mixed and is stored after the last cooking
  counts as the dish, even if it should have been put together.
- **Stored where it is.** A mixture that's stored whole goes on with a food that a later step puts in with no vessel
  named. After `保存しておく` or `保存できます`, so does one that's in the pan where the next food is cooked.
- **In brackets.** `豚肉(A)` adds the pork and all of A, if the pork isn't one of them. `★(しょうゆ)` adds all of ★, unless
  another member is used before or named later.
- **On a plate.** What's parked by `皿に移す` counts as served if nothing else is served later, or anything
  more goes onto the plate or comes off it. A later `皿に盛る` or a bare `盛る` means that same plate.
- **Taken for a remark.** A later name on a line needs its own amount after it. If the dictionary lacks
  it, it needs a 、 before it too.

A sound recipe gets a problem:
- `ミリンいれたら` adds nothing, since two unknown words read just like 煮えたら. Nor does
  `玉ねぎがしんなりしたら`, or まで before a verb that doesn't cook.
- An unknown verb straight before a condition gets its question in `玉ねぎもソテーして火が通ったら`, but is passed over after
  は or a known verb (`玉ねぎを切ってソテーして火が通ったら`). So is one with no て before an unknown subject
  (`いため粘りが出たら`). A 、 before the condition settles it.
- With any verb but 戻す, `炒めた野菜` means the unused vegetables, if there are any. `野菜を戻す` brings back all that
  are set aside, even one that's waiting for something else.
- `昆布10cmは捨てる` only cuts the kombu, even if that's all there is, and `大根とにんじんの先を捨てる` only trims both. They
  still have to be added.
- After `皿に取る`, only かける, のせる and 添える find the plate by themselves, and only with no noun.

Packing has to be in the same step as the storing. Otherwise `残りはラップに包む` is read as an addition to the
dish, and `余ったタレは保存容器に入れる` as a second use if none is left.

There's only a question, whether the recipe is sound or not, if no step adds:
- a food that まで describes, when the pan has a food or some of those described have been added
- implied water or salt that isn't poured off, or a second entry of it. `水気を切る` only dries the food
- a name that the dictionary lacks, once a step has added a family such as 野菜, even if it's no vegetable
- such a name after 、 or a line's first amount, even if it's a remark, as in `キャベツ 1/4個、正味 300g`

## The dictionary
dictionary.txt is one to start from. It has `[section]` headings, and `#` starts a comment. Words on
one line, separated by spaces, are aliases. An ingredient that it lacks is still found by its listed
name.

| Section | Its lines |
|-|-|
| `foods`, `seasonings` | `しょうゆ 醤油`. A food can be taken out of a pan again, and a seasoning can't |
| `steeped` | foods such as 昆布, which are done with once they're taken out |
| `staples` | things such as 水, which needn't be listed |
| `families`, `general_names` | `野菜: 玉ねぎ にんじん`. A family means all that are listed, and a general name such as 油 the first |
| `parts` | `卵: 卵黄 卵白` |
| `mixtures` | names such as タレ and 生地 |
| `liquids`, `scraps` | byproducts such as ゆで汁 and 皮, which are tracked if a step keeps them |
| `pans`, `bowls`, `dishes` | vessels. What's put on a dish is served, unless it's only resting there, as in 皿に取る |
| `actions` | `add: 加える 足す`. Give a verb's dictionary form, or a noun that takes する. The actions are `prepare`, `divide`, `put`, `add`, `top`, `mix`, `beat`, `cook`, `make`, `set_aside`, `drain`, `discard`, `store` and `serve`. Under `store`, 保存する also gives 保存できる and 保存できます. Under `beat`, 溶かす (or とかす, 融かす) also means melting, so a food can be cooked in the butter. Under `put`, `add` or `top`, 浸す, 漬ける and 絡める also mean that the food goes on by its own name. トッピングする needs no entry. A verb with ゆで or 茹で in it, or that ends in 水にさらす or 水に取る, also implies water |
| `portions` | `1/2: 半量`, or `rest`, `a_little` or `to_taste` in place of the fraction |
| `units`, `other_units` | `ml cc` or `大さじ: 15 ml`, and units that don't measure food, such as 分 |
| `fillers` | words that move nothing, such as 弱火 |

## What's proved, and what's only tested
The checker first reads the Japanese, and then keeps track of the food. The proofs cover only the second
job, and start from what the checker takes the list and each step to mean. So a step that's misread can
still hide a forgotten food, or get a sound recipe a problem. REVIEWS.md has examples.

Below, a *bowl* is anything that holds a mixture, even a pan or a plate. A *solid* is an entry under the
dictionary's `foods`. A name that the dictionary lacks is taken for a solid too, unless it's measured in ml,
spoons or cups, which makes it a seasoning. These rules are proved for every input.

**Shares and portions**
- An ingredient's shares always add up to exactly the listed amount. Moving some changes only where it
  comes from and where it goes, by exactly that much.
- A portion takes exactly its fraction, and the rest takes all that remains. A portion is short exactly
  when it's more than remains, or nothing does.
- Pouring a mixture moves the same part of everything in it.
- Pouring off a bowl's liquid keeps the solids. It removes all of the water and seasonings, apart from any
  that the checker takes to be on a solid, as a marinade is.
- A note never says that a step takes 0 of something, or is short of an amount that's there.

**Groups**
- A mark stands for every listed ingredient that has it, and for no other.
- Adding, mixing or cooking a group by itself, in a vessel or a mixture that's under way, takes exactly the
  stated fraction of each member that has some unused. It takes all that's unused if that's less, or if no
  portion is stated.
- Any other use of a group is only tested. That includes 絡める, 以外, amounts such as 大さじ1, the 残りの半分 that
  means all of a half, a group that a verb describes or that has become a named mixture, and members that
  are in a bowl already.

**Forgotten food**
- Whatever is unused after the last step counts as forgotten. So does whatever is in a bowl that isn't served,
  stored or finished with, apart from staples and anything steeped that's set aside.
- Nothing else is ever called forgotten, so nothing that the checker takes to be discarded, stored or served is.
- All that's forgotten gets a note, unless a question covers it. A question covers what its sentence names,
  and may cover what's mixed with that. Working out what it covers is only tested.
- If all of the wording was followed, that note is a problem, unless the checker has marked the amount,
  the bowl or the unused ingredients as uncertain.
- A bowl is only finished with once a food is taken out of it, as frying oil is, and only until something
  is added. It hides no solid, except one that has coated another, as an egg may.
- A step only serves a bowl if it says to serve, names a dish, or has a bare verb such as かける. It serves
  the bowl that it has just put things in.
- If nothing is served by the end, at most one bowl is taken to be the dish. It's never a stored leftover.
  Those aside, it has a solid in it if any bowl has.
- What's served stays served, except on a plate where it was only parked (`皿に移す`) and that isn't the last
  one served. That plate is then marked as uncertain.

**Unclear wording**
- A sentence that can't be parsed moves nothing, and all wording that the checker finds unclear gets a question.
- Unclear wording never hides an undefined group or a second use that the checker has noticed.
- Beside unclear wording, just these are still problems: an undefined group, a second use that comes before
  all of that wording, and, if only verbs were unknown, an ingredient that no step handles and no question covers.
- A note that the checker has marked as a guess is always a question.

**Answers**
- Answers change nothing in a submission that has no `unclear` or `not-listed` question without them. Nor does a
  file that has no answers. The other rules here hold with answers too.

**Places**
- Each note points to a piece of a line, at the column where the author wrote it. On a line that answers have
  reworded, it may point to the start of a WORDING instead.
- What's unused is noted at its entry in the list, or at the first if there are several. A mixture is noted
  where the checker last saw it handled, a second use at its noun, and a sentence that can't be parsed at one
  of its words.
- Every note is printed, and a readable submission fails the check exactly if it has a problem.

**Checked on every call,** and not proved: that reducing a fraction divides exactly, that a move has two
different places and puts nothing back among the unused, and that a mixture that's lifted out of its vessel
has a food in it.

**Only tested**
- The list: which lines are headings, which ingredients and marks it has, and which are solids.
- The steps: which words are unclear or passed over, what each step moves and where to, what it drains,
  discards, stores or serves, what it only implies, and what's only a tip. The proofs excuse all that ends up stored,
  so it's only tested that food that's stored whole and never added gets its note.
- Amounts: what fraction 大さじ1 is, what a fraction is of once a food is in a bowl, how much of a mixture is
  left, and which entry or portion a step means, as with ①の, 戻す, brackets and trimming.
- Noticing each second use, undefined group and piece of unclear wording, and handing them all to the code
  that makes the notes. Deciding what's uncertain, what's a guess, and what no step handles.
- Reading an answers file, what's reworded and to what, and all of the sheet, including that an unedited one
  has no answers.
- Splitting the text into lines, finding the column of a character such as ① or ｺﾞ, the text of each
  printed note with its line and column, the trace, and the exit code.

The tests have examples, plain models of headings, groups, portions, storing, waiting foods, columns
and rewording, wordings that have to agree with each other, random steps, and sound recipes with each
character of their wording garbled in turn.
