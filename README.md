# Recipe Step Checker

This is a command for the editors of a Japanese recipe site. It reads a recipe that a home cook has submitted, and
follows each ingredient through the bowls and pans of its steps. It then points out anything that's never added, used
twice, or set aside and forgotten. Where it can't follow the wording, it asks a question.

## Checking a recipe
Run `stet build`, which writes the program to tmp/main. Then give it a dictionary and a recipe. Each example on this page
runs as it's shown, from the project's top folder.

```sh
tmp/main -d dictionary.txt <<'END'
材料
豚肉 200g
玉ねぎ 1個
砂糖 大さじ3
★しょうゆ 大さじ2
★みりん 大さじ2
作り方
1. フライパンで豚肉を焼いて取り出す。
2. 玉ねぎを炒め、砂糖の1/3と★を加える。
3. みりんと☆を加え、器に盛る。
END
```
```text
-:4:1: problem: 2/3 of 砂糖 is left after step 2 and never added [partly-added]
-:8:16: problem: 豚肉 is set aside in step 1 and never reaches the dish [set-aside]
-:10:4: problem: みりん is used again, but none is left after step 2 [used-twice]
-:10:8: problem: no ingredient is marked ☆ (the list has ★) [undefined-group]
```

Each note starts with the file, the line and the column that it's about. Here the file is `-`, for standard input, and
columns count characters. To check files, name them. The seven recipes in examples/ are sound, so this prints nothing:

```sh
tmp/main -d dictionary.txt examples/*.txt
```

A note is a **problem** if the checker is sure of it. It's a **question** if it's about wording that can't be followed, if
such wording might explain it, or if it rests on a guess. It ends with one of these codes.

| Code | What it means |
|-|-|
| `never-added` | No step adds this ingredient. |
| `partly-added` | The steps add only some of it. |
| `used-twice` | A step takes more of it than is left. |
| `set-aside` | It's set aside and never comes back. |
| `not-in-dish` | This mixture never reaches the dish. |
| `undefined-group` | A step names a mark or a group that the list doesn't have. |
| `not-listed` | A step names a food that the list doesn't have. |
| `unclear` | The checker can't follow this wording. |

The program exits with 1 if there's a problem, with 2 if a file can't be read, and otherwise with 0. If a note surprises
you, add `--trace`, which also prints where each step moves each ingredient. These are all of the options:

    tmp/main --dictionary FILE [--answers FILE] [--trace | --ask] [RECIPE...]

## What a submission looks like
A submission is UTF-8 text, with the ingredients under a 材料 heading and the steps under 作り方.

- **The list** usually has one ingredient and its amount on each line. A line may also have several foods
  (`塩 こしょう 少々`, `豚肉 200g、ねぎ 1本`), or start with its amount (`大さじ1 砂糖`).
- **A group** is marked on each of its lines (`★砂糖`, `A 砂糖`, `砂糖(A)`, `砂糖 10g ★`). It may instead have a heading
  (`【タレ】`, `【調味料A】`, `タレの材料`, `■甘酢`), which lasts until a blank line or the next heading. A step that uses
  a group uses each of its members.
- **The steps** are numbered (`1.`, `①`, `【1】`), or else each line is a step. `①を加える` adds what step 1 made.
- **A portion** is a fraction (`半量`, `1/3`, `3分の2`), an amount (`大さじ1` of a listed `大さじ3`) or `残り`, which is
  whatever remains at that step.
- **What's drained or thrown away** isn't forgotten. Nor is a leftover that's stored, as in `残りのタレは冷蔵庫で保存する`.
  But something that's stored whole still has to be used later, unless it's what the recipe makes.

NOTES.md says how each particular wording is read.

## Answering the questions
Adding the quoted word to the dictionary usually settles a question. If the word doesn't belong there, you can answer the
question instead. These two recipes get only questions, since the dictionary lacks 鍋肌, and the second doesn't list its
豚肉 by that name.

```sh
cat > tmp/a.txt <<'END'
材料
なす 2本
しょうゆ 大さじ1
作り方
1. フライパンでなすを焼く。
2. 鍋肌からしょうゆを加え、器に盛る。
END
cat > tmp/b.txt <<'END'
材料
豚ロース薄切り肉 200g
玉ねぎ 1個
しょうゆ 大さじ1
作り方
1. フライパンで豚肉を焼く。
2. 鍋肌からしょうゆを加え、器に盛る。
END
```

**First, ask.** With `--ask`, the program prints a sheet of the wordings to explain, in place of the notes.

```sh
tmp/main -d dictionary.txt --ask tmp/a.txt tmp/b.txt
```
```text
鍋肌 = ? # 2 submissions, first tmp/a.txt:6
[tmp/b.txt]
豚肉 = ? 豚ロース薄切り肉 # tmp/b.txt:6
```

**Then answer.** Save the sheet and edit it. Deleting a `?` accepts the suggestion after it, and a `-` says that a wording
moves no food. You may change or add wordings too. This writes the edited sheet:

```sh
cat > tmp/answers.txt <<'END'
鍋肌から = -
[tmp/b.txt]
豚肉 = 豚ロース薄切り肉 # tmp/b.txt:6
END
```

**Then check again.** The checker can now follow both recipes, and is sure that one forgets its onion.

```sh
tmp/main -d dictionary.txt --answers tmp/answers.txt tmp/a.txt tmp/b.txt
```
```text
tmp/b.txt:3:1: problem: 玉ねぎ is never added [never-added]
```

An answers file is UTF-8, with lines of `WORDING = ANSWER`, and `#` starts a comment. An answer is any wording that a step
could have, such as `②` or `★の半量`, and a line whose answer starts with `?` is ignored. The lines under a heading are for
the submission of that name (`[-]` for standard input), and those above every heading are for all. If the file has a
mistake, the program reports its line, checks nothing and exits with 2.

Answers only reword the sentences that get an `unclear` or `not-listed` question without them. Notes and traces still point
into the submission as it was written. With both `--answers` and `--ask`, the sheet has what's still asked about. `--ask`
exits with 0 whatever the notes would be, or with 2 if a submission can't be read.

## The dictionary
dictionary.txt is one to start from. It has `[section]` headings, and `#` starts a comment. Words on
one line, separated by spaces, are aliases. An ingredient that it lacks is still found by its listed
name.

| Section | Its lines |
|-|-|
| `foods`, `seasonings` | `しょうゆ 醤油`. A food can be taken out of a pan again, and a seasoning can't |
| `steeped` | foods such as 昆布, which are done with once they're taken out |
| `staples` | things such as 水, which needn't be listed |
| `families`, `general_names` | `野菜: 玉ねぎ にんじん`. A family means all that are listed, and a general name such as 油 the first |
| `parts` | `卵: 卵黄 卵白` |
| `mixtures` | names such as タレ and 生地 |
| `liquids`, `scraps` | byproducts such as ゆで汁 and 皮, which are tracked if a step keeps them |
| `pans`, `bowls`, `dishes` | vessels. What's put on a dish is served, unless it's only resting there, as in 皿に取る |
| `actions` | `add: 加える 足す`. Give a verb's dictionary form, or a noun that takes する. The actions are `prepare`, `divide`, `put`, `add`, `top`, `mix`, `beat`, `cook`, `make`, `set_aside`, `drain`, `discard`, `store` and `serve`. |
| `portions` | `1/2: 半量`, or `rest`, `a_little` or `to_taste` in place of the fraction |
| `units`, `other_units` | `ml cc` or `大さじ: 15 ml`, and units that don't measure food, such as 分 |
| `fillers` | words that move nothing, such as 弱火 |

A few verbs mean more than their action says:
- Under `store`, 保存する also gives 保存できる and 保存できます.
- Under `beat`, 溶かす (or とかす, 融かす) also means melting, so a food can be cooked in the butter.
- Under `put`, `add` or `top`, 浸す, 漬ける and 絡める also mean that the food goes on by its own name.
- A verb with ゆで or 茹 in it, or that ends in 水にさらす or 水に取る, also implies water.
- トッピングする needs no entry.

## Limits
The checker can misread a recipe. So a recipe with no notes may still have a mistake, and a problem is worth a look before
you send it to the author. `--trace` shows how the steps were read. These are the wrong answers that we know of.

### A mistake may get no note
**The list is misread.**
- Nothing is read below a remark in the list that starts with ポイント, such as `※ポイント 国産がおすすめ`.
- A food that the dictionary lacks may be taken for a heading, as ★ナンプラー is above ★酒 if neither has an amount.
- A later food on a line is missed if it has no amount after it, or if the dictionary lacks it and it has no 、 before it.
- Aliases stand for each other. `溶き卵` also takes a listed ゆで卵, and naming 豚ひき肉 twice uses up a listed 鶏ひき肉.

**A forgotten food goes along with another.**
- `豚肉をオーブンで焼く` may put the pork in the pan of a sauce that's never used. So may グリル, トースター and レンジ.
- After `なすとピーマンと醤油を入れて漬ける` or `バットになすとピーマンを並べる`, `なすを焼く` cooks both. So does
  `なすがしんなりするまで炒める` after `なすとピーマンを切る`, unless a later step names the ピーマン.
- `豚肉(A)` adds all of A too, if the pork isn't an A. `★(しょうゆ)` usually adds all of ★.
- What's left on a plate by `皿に移す` counts as served if nothing else is served later, or if anything more goes onto the
  plate or comes off it. A later `皿に盛る` or a bare `盛る` means that same plate.

**A forgotten food is taken to be thrown away.**
- Draining throws away a food that's measured in cups or spoons, if the dictionary lacks it (`マカロニ 1カップ`).
  Adding it afterwards is then called a second use.
- `油は捨てる` discards a listed oil that no step uses or names again.
- Pouring off the water of ゆでる discards what's unused of the listed 水, and of the 塩 of 塩ゆで, even if it was for
  something else.

**A forgotten food is taken to be stored.**
- A closing `余ったら冷凍できます` stores the forgotten half of an ingredient, even if the author meant the dish.
- `余ったタレは保存できます` stores a sauce that's never used, if some of each of its ingredients is used elsewhere. It also
  stores a forgotten member of 【タレ】, if the others were mixed without being called タレ.
- If nothing is served, all that's been cut or mixed and is stored after the last cooking counts as the dish, even if it
  should have been put together.
- A mixture that's stored whole goes on with a food that a later step puts in with no vessel named. After `保存しておく` or
  `保存できます`, so does one that's in the pan where the next food is cooked.

**An undefined group is missed** if it's only in a condition, as in `☆が煮立ったら`.

### A sound recipe may get a problem
Many of these misreadings can also hide a mistake.

**The list is misread.**
- A blank line ends a group, so a double-spaced list loses members from under its headings.
- `酒とみりん` and `酒/みりん` are read as one ingredient. `酒・みりん` is read as two.
- Only a part of an amount such as `10g+10g`, `10g×2`, `大さじ1杯半`, `1カップと1/2`, `2枚(1枚250g)` or
  `大さじ1(下味用)、大さじ1(仕上げ用)` is counted.

**The steps have no numbers.**
- A decimal at the start of a line (`1.5カップの牛乳を`) is taken for a step's number.
- A tip such as `【ポイント】強火で手早く` or `※ポイント 強火で炒める` hides all of the steps below it.

**A step is taken for a second use.**
- A step that only looks back (`玉ねぎを加えたら`) or ahead (`★は最後に加える`) adds its food too.
- `にんじんを除く材料` throws the carrot away, and `一度フライパンから取り除く` throws away what's in the pan.
- A food that's taken out by `キッチンペーパーに取る` stays in the pan, so it can't be put back.
- A leftover has to be packed in the step that stores it. Otherwise `残りはラップに包む` adds it to the dish, and
  `余ったタレは保存容器に入れる` is a second use, or a question about one, if none is left.
- If a recipe serves nothing, and stores a food whole and takes it out again, a closing `余ったタレは保存できます` can make
  that a second use.

**A food is taken to be forgotten.**
- Cooking in batches (`生地の1/4を焼く。全部で4枚焼く。`) only cooks the first batch.
- After `フライパンにバターを熱する`, a next step of `なすとピーマンを混ぜながら炒める` says that the butter never reaches the dish.
- `★の野菜` takes the unmarked vegetables, if there are any.
- With any verb but 戻す, `炒めた野菜` takes the unused vegetables, if there are any. `野菜を戻す` brings back all that are
  set aside, even one that's waiting for something else.
- `ミリンいれたら` adds nothing, since two unknown words read just like 煮えたら. Nor does `玉ねぎがしんなりしたら`, or まで
  before a verb that doesn't cook.
- An unknown verb before a condition is passed over if it follows は or a known verb (`玉ねぎを切ってソテーして火が通ったら`),
  or if it has no て and the condition's subject is unknown too (`いため粘りが出たら`). A 、 before the condition settles it.
- `昆布10cmは捨てる` only cuts the kombu, even if that's all there is, and `大根とにんじんの先を捨てる` only trims both.
- After `皿に取る`, only かける, のせる and 添える find the plate by themselves, and only with no noun.

### A question may be needless, or hard to read
- Some everyday ways to store get a question: `余った分は`, `冷蔵で保存できます`, `常温で保存する`, `冷凍もできます` and
  `残りのタレは冷凍保存。`
- A question may quote only part of a word, such as the ころ of ころがして. Widen that line of the sheet before you answer it.
- If no step adds one of these, it gets only a question, whether the recipe is sound or not:
  - a food that まで describes, when the pan has a food or some of those described have been added
  - water or salt that's implied and isn't poured off, or a second entry of it
  - a name that the dictionary lacks, once a step has added a family such as 野菜, even if it's no vegetable
  - such a name after a 、 or a line's first amount, even if it's a remark, as in `キャベツ 1/4個、正味 300g`

### An odd submission may be slow
A step that repeats some clauses 80 times, such as `全て少々を切った豚肉大さじ1と切り、`, takes seconds. It holds up the other
submissions in the run.

## What's proved, and what's only tested
The checker first reads the Japanese, and then keeps track of the food. The proofs cover only the second
job, and start from what the checker takes the list and each step to mean. So a step that's misread can
still hide a forgotten food, or get a sound recipe a problem. Limits, above, has examples.

Below, a *bowl* is anything that holds a mixture, even a pan or a plate. A *solid* is an entry under the
dictionary's `foods` or `steeped`. A name that the dictionary lacks is taken for a solid too, unless it's measured in
ml, spoons or cups, which makes it a seasoning. These rules are proved for every input.

**Shares and portions**
- An ingredient's shares always add up to exactly the listed amount. Moving some changes only where it
  comes from and where it goes, by exactly that much.
- A portion takes exactly its fraction, and the rest takes all that remains. A portion is short exactly
  when it's more than remains, or nothing does.
- Pouring a mixture moves the same part of everything in it.
- Pouring off a bowl's liquid keeps the solids. It removes all of the water and seasonings, apart from any
  that the checker takes to be on a solid, as a marinade is.
- A note never says that a step takes 0 of something, or is short of an amount that's there.

**Groups**
- A mark stands for every listed ingredient that has it, and for no other.
- Adding, mixing or cooking a group by itself, in a vessel or a mixture that's under way, takes exactly the
  stated fraction of each member that has some unused. It takes all that's unused if that's less, or if no
  portion is stated.
- Any other use of a group is only tested. That includes 絡める, 以外, amounts such as 大さじ1, the 残りの半分 that
  means all of a half, a group that a verb describes or that has become a named mixture, and members that
  are in a bowl already.

**Forgotten food**
- Whatever is unused after the last step counts as forgotten. So does whatever is in a bowl that isn't served,
  stored or finished with, apart from staples and anything steeped that's set aside.
- Nothing else is ever called forgotten, so nothing that the checker takes to be discarded, stored or served is.
- All that's forgotten gets a note, unless a question covers it. A question covers what its sentence names,
  and may cover what's mixed with that. Working out what it covers is only tested.
- If all of the wording was followed, that note is a problem, unless the checker has marked the amount,
  the bowl or the unused ingredients as uncertain.
- A bowl is only finished with once a food is taken out of it, as frying oil is, and only until something
  is added. It hides no solid, except one that has coated another, as an egg may.
- A step only serves a bowl if it says to serve, names a dish, or has a bare verb such as かける. It serves
  the bowl that it has just put things in.
- If nothing is served by the end, at most one bowl is taken to be the dish. It's never a stored leftover.
  Those aside, it has a solid that isn't just steeped, if any bowl has.
- What's served stays served, except on a plate where it was only parked (`皿に移す`) and that isn't the last
  one served. That plate is then marked as uncertain.

**Unclear wording**
- A sentence that can't be parsed moves nothing, and all wording that the checker finds unclear gets a question.
- Unclear wording never hides an undefined group or a second use that the checker has noticed.
- Beside unclear wording, just these are still problems: an undefined group, a second use that comes before
  all of that wording, and, if only verbs were unknown, an ingredient that no step handles and no question covers.
- A note that the checker has marked as a guess is always a question.

**Answers**
- Answers change nothing in a submission that has no `unclear` or `not-listed` question without them. Nor does a
  file that has no answers. The other rules here hold with answers too.

**Places**
- Each note points to a piece of a line, at the column where the author wrote it. On a line that answers have
  reworded, it may point to the start of a WORDING instead.
- What's unused is noted at its entry in the list, or at the first if there are several. A mixture is noted
  where the checker last saw it handled, a second use at its noun, and a sentence that can't be parsed at one
  of its words.
- Every note is printed, and a readable submission fails the check exactly if it has a problem.

**Three rules are checked on every call,** and not proved. Reducing a fraction divides exactly. A move has two
different places and puts nothing back among the unused. A mixture that's lifted out of its vessel
has a solid in it.

**Everything else is only tested.**
- Only tests check how the list is read: which lines are headings, which ingredients and marks it has, and which are solids.
- Only tests check how the steps are read: which words are unclear or passed over, what each step moves and where to,
  what it drains, discards, stores or serves, what it only implies, and what's only a tip.
- The proofs excuse all that ends up stored, so it's only tested that food that's stored whole and never added gets its note.
- Working out amounts is only tested: what fraction 大さじ1 is, what a fraction is of once a food is in a bowl, how much
  of a mixture is left, and which entry or portion a step means, as with ①の, 戻す, brackets and trimming.
- It's only tested that each second use, undefined group and piece of unclear wording is noticed, and reaches the code that
  makes the notes. So is deciding what's uncertain, what's a guess, and what no step handles.
- Reading an answers file, rewording the steps and writing the sheet are only tested. So is the rule that an unedited
  sheet has no answers.
- Splitting the text into lines and finding the column of a character such as ① or ｺﾞ are only tested. So are the text of
  each printed note with its line and column, the trace, and the exit code.

The tests have examples, plain models of headings, groups, portions, storing, waiting foods, columns
and rewording, wordings that have to agree with each other, random steps, and sound recipes with each
character of their wording garbled in turn. They're in src/, with a file for each subject. To check it all,
run `stet prove --thorough` and then `stet test --thorough --scripts`.
