# Recipe Step Checker

Follows the ingredients of a Japanese recipe through its bowls and pans, and leaves located notes on
anything that's never added, used twice, or set aside and forgotten.

Build it with `stet build`, which writes tmp/main, and run it like this:

    tmp/main --dictionary FILE [--trace] [RECIPE...]

With no RECIPE it reads standard input. `--trace` also prints where each step moves each ingredient.
It exits with 1 if there's a problem, with 2 if a file can't be read, and otherwise with 0.

```sh
tmp/main -d dictionary.txt <<'END'
材料
豚肉 200g
玉ねぎ 1個
砂糖 大さじ3
★しょうゆ 大さじ2
★みりん 大さじ2
作り方
1. フライパンで豚肉を焼いて取り出す。
2. 玉ねぎを炒め、砂糖の1/3と★を加える。
3. みりんと☆を加え、器に盛る。
END
```
```text
-:4:1: problem: 2/3 of 砂糖 is left after step 2 and never added [partly-added]
-:8:16: problem: 豚肉 is set aside in step 1 and never reaches the dish [set-aside]
-:10:4: problem: みりん is used again, but none is left after step 2 [used-twice]
-:10:8: problem: no ingredient is marked ☆ (the list has ★) [undefined-group]
```

The other notes are `never-added`, `not-in-dish` for a mixture, `not-listed` for a food that only the
steps have, and `unclear`. A note is a **question** and not a problem if it's about wording that
can't be followed, if such wording might explain it, or if it rests on a guess. Adding the quoted
word to the dictionary usually settles it. Columns count characters.

## Submissions
A submission is UTF-8 text, with the ingredients under a 材料 heading and the steps under 作り方.
examples/ has seven sound ones.

- **Groups** are marked on each line (`★砂糖`, `A 砂糖`, `砂糖(A)`), or by a heading (`【タレ】`) that lasts
  until a blank line or the next heading.
- **A marked heading** (`■甘酢`) is a line with a mark, no amount and a name that the dictionary
  doesn't have as a food, with an ingredient straight below it, unless a line with an amount has the
  same mark. Steps may call the group by its name or its mark. This has a limit: a food that the
  dictionary lacks can be taken for a heading, as ★ナンプラー is above ★酒 if neither has an amount, and
  then it isn't reported if it's forgotten. Adding the food to the dictionary settles it.
- **A heading's name** may say what a food is for, so `薬味に小ねぎをのせる` adds just the 小ねぎ. It may
  also be part of a verb, so `下味をつける` adds what's unused of `【下味】`.
- **Steps** are numbered (`1.`, `①`, `【1】`), or else each line is one. `①を加える` adds what step 1 made.
- **Portions** are fractions (`半量`, `1/3`, `3分の2`), amounts (`大さじ1` of a listed `大さじ3`) or `残り`.
  After `半分をつぶし、残りは輪切りにする`, `つぶしたバナナ` takes just the half that was mashed.

## The dictionary
dictionary.txt is one to start from. It has `[section]` headings, and `#` starts a comment. Words on
one line, separated by spaces, are aliases. An ingredient that it lacks is still found by its listed
name.

| Section | Its lines |
|-|-|
| `foods`, `seasonings` | `しょうゆ 醤油`. A food can be taken out of a pan again, and a seasoning can't |
| `steeped` | foods such as 昆布, which are done with once they're taken out |
| `staples` | things such as 水, which needn't be listed |
| `families`, `general_names` | `野菜: 玉ねぎ にんじん`. A family means all that are listed, and a general name such as 油 the first |
| `parts` | `卵: 卵黄 卵白` |
| `mixtures` | names such as タレ and 生地 |
| `liquids`, `scraps` | byproducts such as ゆで汁 and 皮, which are tracked if a step keeps them |
| `pans`, `bowls`, `dishes` | vessels. What's put on a dish is served |
| `actions` | `add: 加える 足す`. Give a verb's dictionary form, or a noun that takes する. The actions are `prepare`, `divide`, `put`, `add`, `top`, `mix`, `beat`, `cook`, `make`, `set_aside`, `drain`, `discard` and `serve`. Under `beat`, 溶かす (or とかす, 融かす) also means melting, so a food can be cooked in the butter. Under `put`, `add` or `top`, 浸す, 漬ける and 絡める also mean that the food goes on by its own name. トッピングする needs no entry |
| `portions` | `1/2: 半量`, or `rest`, `a_little` or `to_taste` in place of the fraction |
| `units`, `other_units` | `ml cc` or `大さじ: 15 ml`, and units that don't measure food, such as 分 |
| `fillers` | words that move nothing, such as 弱火 |

## What's proved, and what's only tested
Proved, for every input:
- An ingredient's shares always add up to exactly the listed amount, and a move changes only its two
  places, by exactly the part that's moved.
- A portion takes exactly its fraction, the rest takes all that remains, and a portion counts as
  short exactly when it's more than remains or nothing does.
- A mark stands for every listed ingredient that has it, and for no other.
- After the last step, nothing that's recorded as discarded or served counts as left over. Any share
  that's unused does, and so does any food or seasoning in another bowl, unless that bowl is recorded
  as just the oil, water or marinade that a food was taken out of.
- Each piece of wording that's recorded as unclear gets a question. Unless just a verb was unknown,
  the only problems beside it are undefined groups and second uses that come before it.

Reducing a fraction to its lowest terms is checked on every call.

Reading the Japanese is only tested: which lines are headings, which words are unclear, which portion
a preparation names, which food is dipped in which, what each step moves and where to, and what it
discards or serves. So is turning leftovers into notes, and their wording and places. The tests have
examples, plain models of headings, groups and portions, wordings that have to agree with each other,
random steps, and sound recipes with each character of their wording garbled in turn.
