# Notes

## Open questions about the spec
None.

## Rules that must always hold
1. No food appears or vanishes: an ingredient's shares always add up to exactly the listed amount.
2. A portion is exact, and "the rest" is whatever remains at that step.
3. Using a group uses each of its members.
4. What's deliberately drained or discarded is never called forgotten.
5. Wording that the checker can't follow yields only a question, and never a problem.
6. In a recipe that's followed throughout, any food that fails to reach the dish is reported, unless it's
   deliberately drained, discarded or stored as a leftover. It's a problem unless a wording below could explain it.
7. A sound recipe gets no note for storing its leftovers. It gets no problem for cooking a food まで, topping a plate,
   implying its water or salt, listing a name twice, putting a tip among its steps, saying 野菜, or listing a food after
   an amount.
8. Each note points to the line and column that it's about, in the submission as written. What's in an
   answer points to the start of its WORDING.
9. No note says that a step takes 0 of something.
10. Answers never change the notes of a submission that has no `unclear` or `not-listed` question.
11. An unedited sheet is a valid answers file, and changes no note. Each of its lines works once it's answered, if the
    submission has its wording.

## Other rules

### The list
- A line of the list is a remark if it ends in 。 with no amount, or is a ※ or * sentence (※牛肉でもOK).
  A mark on a line is on each of its foods, unless a later one has its own.
- A name that the dictionary lacks is an ingredient if it's between 、 and its own amount, or after an amount that starts
  the line. But it isn't one if it's only about the amount (約, 弱, 山盛り), ends in 用 or 分, or is a sentence. Nor is one
  of the dictionary's verbs, vessels, scraps or fillers.
- A marked heading (■甘酢) is a line with a mark, no amount and a name that the dictionary doesn't have as a food, with an
  ingredient straight below it, unless a line with an amount has the same mark. Steps may call the group by its name or
  its mark. A mark is a symbol or a letter, and a remark in brackets isn't an amount. A general name such as 油 counts as
  a food, and a family such as 粉類 doesn't.

### Steps and tips
- The steps' numbers may start again after 下準備.
- ①～③ means what steps 1 to 3 made, and A～C means A, B and C.
- Text under a コツ, ポイント or メモ heading isn't read. Among the steps, one with text after its colon
  isn't a heading, and only its own line is skipped.

### Unclear wording and conditions
- An unknown word might stand for any ingredient or bowl. So its sentence gets a question and is
  skipped, and any note that it might explain becomes a question too, or is left out if the sentence
  names all that the note is about.
- Wording that only says when or how far, such as 色が変わったら, is passed over without a question. But between
  a food's を or も and such a condition, an unknown word gets one, if no known verb comes between them. It does before
  まで only if the food has も, the word ends as a verb does, and no verb that cooks follows.
- If まで leads to a verb that cooks, the listed foods, seasonings or groups that it describes go into a
  pan that has no food yet. None does if the pan or the verb has a food, or if a step has added some of
  any of them, and one that's never added is then a question. What has just been cut along with one goes
  in too, unless it's named later, and so does what's in hand if only seasonings are described.
  The 油 of 油が出るまで isn't a listed oil.
- A negative verb's noun goes on to the next verb if that has none, or if it's a food that isn't in a
  bowl yet and is then seasoned (肉を切らずに塩をふる).

### Groups and headings
- A symbol that the list lacks is only decoration if it has no particle and comes before a food, before
  完成 or as a bullet. ♪ and ※ always are, without a particle. ☆加える and ☆半量を are undefined groups.
- A group that's forgotten as a whole is one problem, unless each member would only be a question.
- If a step adds members of a group by name, the group's name with に only says what they're for
  (薬味に小ねぎをのせる), and so does the トッピング of ごまをトッピングする. Just those members are added.
  The name is still a mixture if a step has made one by that name, or if the members are put into
  others that are mixed and waiting (タレにごまを加える). 仕上げに is never a mixture.
- 下味をつける, 衣をつける, 味付けをする and other verbs that are made from a group's name add what's unused
  of that group, and any members that are mixed and waiting. If nothing is, they add nothing. If the
  sentence adds members by name, only those are added, but just cutting or beating one doesn't count.
  塩で味付けする, with salt from outside the group, leaves a group that a later step names.
- 全ての材料 and a bare 材料 take what's unused, and what earlier steps have mixed, cooked or set aside,
  but nothing that's served or discarded. Adding one of those mixtures again later is only a question.
- ★以外の材料 does the same apart from ★. It leaves a sauce that ★ has gone into, and takes a food
  that ★ is on. 残りの材料, 切った材料 and 中身 take only what's unused, if anything is.
- If two nouns of one clause both take a food (塩と★), that's a second use, unless one of them is
  材料, 調味料 or 残りの★. 材料と★の半量 takes only half of the ★. 材料A and 調味料A mean just the group A.

### Which entry a name means
- If a name is listed twice, steps use the unmarked entry first, and then the others in order. But
  水溶き片栗粉 or 溶いた片栗粉 means whichever entry is dissolved and waiting, with all that's in its bowl.
  An amount that's just what an untouched entry lists, even 少々 or 適量, means the first such entry.
  It doesn't choose between two kinds of 油, or turn 鶏もも肉 into 鶏むね肉.
- ①の before a family or a name that's listed twice means the entries that step 1 prepared or had in a bowl, if there are
  any. That includes marked ones, but not what it only stored or discarded, or what another step has added since. If step 1
  handled both entries of one name, it means both, unless it has an amount or the second is named later. ①で切った野菜
  means ①の野菜.
- With 戻す, a family or a name that's listed twice means what's set aside, or moved from its pan onto a plate or a tray, if
  any is. So ①の野菜を戻す leaves what step 1 only cut. 野菜を取り出す takes out those in the pan, if it has any.
- Brackets after a name say which is meant, and add nothing more, if what they name is some of the same food. 砂糖(A) is
  Aの砂糖, 玉ねぎ(①) is ①の玉ねぎ, and ★の調味料(しょうゆ、みりん) adds each food once. Otherwise they're another noun, as a
  mark straight before one of its foods is.
- 野菜(玉ねぎ) and 調味料(酒) mean just the food in the brackets, but 全ての材料(玉ねぎ) means everything. ★(酒) is still
  all of ★, unless it gives an amount, or another member has been used or is named later.
- Once a step adds a family by its name, or adds the ① that cut it by that name, any listed name that
  the dictionary lacks is only a question if it's never added. A general name such as 油 isn't a family.

### Portions and amounts
- A name with no portion takes whatever remains of it. 残り by itself is the rest of all that was last divided in one clause.
- A fraction is of the listed amount, even if the food has been set aside, or of a mixture as it was
  when something was last added to it. 取っておいた砂糖の半量 is of what was kept, unless that's a half.
- 残りの半分 is all that remains if that's a half, and otherwise half of what remains. 残りの砂糖の半量 is
  always half of what remains, and 残りの砂糖大さじ1 is a spoonful if it's known how much remains.
- 半量ずつ and 大さじ1ずつ take all there is, and a second use is then a question. So is what's left after
  玉ねぎ半分, if the list has that same amount.
- If a portion of a food is prepared in its own way, naming the food by that verb (つぶしたバナナ,
  輪切りのバナナ, 輪切り) takes just that portion, and a fraction is then of the portion. A verb that
  fits several portions takes whatever remains. So does one that fits none, but a second use is
  then only a question.
- 残りは刻んで鍋に入れる puts in all of the food, unless a later step names the other portion by its verb.
- After a step's amount that isn't exact, such as 少々, a leftover or a shortage is only a question. So is running out of a
  listed 少々, unless something else in its group runs out with it. Never adding that, or adding only a stated fraction, is
  a problem.
- Water, and anything listed as 適量, can be used any number of times. 分量外 isn't tracked.

### Bowls, pans and mixtures
- Cutting or washing an ingredient doesn't count as adding it.
- A food or seasoning with で goes on what's prepared or served (だしでのばす, ポン酢でいただく). Water doesn't.
- A mixture goes by the name of its foods, or of its first food once it's stirred. If it has only
  seasonings, it goes by all of them. So naming a seasoning that's in with a food is a second use.
- A pan that's named again is the same pan, unless it was set aside or the step says 別の. A bowl
  that's named again in a later step is a clean one, unless the step says 同じ or ①の, or adds to it.
- 〜ておく sets a mixture aside, and so does draining it. ★を混ぜておく starts a mixture of its own, but
  one seasoning is mixed into the sentence's food.
- A seasoning that's melted by itself (溶かす) with no vessel named is what the sentence goes on to
  cook in, unless it's set aside or a later step asks for 溶かしたバター. The next sentence cooks in it
  too, if that names no pan and no later step names the butter.
- ★で水溶き片栗粉を作る mixes the ★, as ★を混ぜて水溶き片栗粉を作る does.

### Dips and sauces
- A food that's dipped, soaked or coated (浸す, 漬ける, つける, 絡める, 衣をつける) goes on by its own name,
  and takes the egg or onion of the mixture with it, as it does seasonings. An onion that wasn't
  stirred in stays behind if a later step names it. Foods that are dipped together come out one by one,
  and one that's left in the bowl is a question, unless they've been stirred together since. One comes
  out to be cooked, or to be given something that isn't in the dip, even if no vessel is named. Where
  the wording doesn't say which is the coating, it's the egg, or else the side with more seasonings.
  Throwing away the 卵液 keeps the food.
- If all of a group or a named mixture is already in with the food, 絡める adds nothing. 加える, and
  残りのタレ with any verb, are still a second use. A bare 残ったタレ that has all gone into a pan is a
  question.
- フライパンに残ったタレ is the sauce that went into that pan, and never a second use. But if some was kept
  back, it's that part going into the pan, where the step names no other place and says to put or add
  it, or to pour it while the food is still there.

### Water and draining
- Draining throws away the liquid and the seasonings in it, and keeps the food. So pasta that's
  drained and then never used is reported.
- Water in a bowl is never called forgotten, and nor is oil or a marinade that a food was taken out
  of, unless more is added to it.
- Boiling, 水にさらす and 氷水に取る imply their water or ice, and 塩ゆで its salt. Whatever no step adds of
  those is a question, and adding them is no second use. They aren't implied if the pan has them
  already, if the sentence says 分量外, or if they're in a group that a step names.
- Pouring that water off (湯を切る, 水を切る, ザルにあげる, 水を捨てる, ゆで汁を捨てる) discards what's unused
  of one entry of each, unless its whole group is forgotten. 水気を切る and draining another food don't.
  ゆで汁は保存する stores the same.

### Discarding and trimming
- 皮をむいて捨てる throws away just the peel, and 余ったら捨てる just the rest. A bare 酒は捨てる throws away
  the part that's in a bowl, and an unused part is then a question. So is a scrap that's taken out or
  left on without ておく (種を取り出す).
- A verb that discards only cuts a food if it takes just a place on it (上下を, にんじんの先を) or a length in cm or mm. A place is
  any of the dictionary's fillers with を, は or も, or after the food's の, apart from 全体 and words about time, heat, color, smell
  or use. 先を切って捨てる only trims too. With an exact portion (にんじんの半量, 上半分, 先を1/3), that portion is discarded.
  表面が乾いたら捨てる discards the food, but 切り落とす would trim it.

### Storing
- A leftover may be stored as the rest or as a portion (玉ねぎの1/4は冷凍できます), and the trace shows it going to `stored`.
  余ったら and 残ったら before a verb that stores mean the rest. 保存できる straight before a noun gets a question.
- Storing never takes what's served, or a seasoning that's mixed in with a food. Nor does 残り or 余った take anything from a
  food, a pan or a mixture that no step has taken from, or that's used up. Such a sentence is only a tip, but if a later
  step takes some, what stays there is stored.
- The 卵白 of an egg whose 卵黄 is used is a leftover. So are the untouched members of 残りの★, 残りの野菜 or
  残りの材料 once another member is used, but not those of 余った野菜 or 余った材料.
- 玉ねぎは冷凍する stores what's unused of it, if any is. After 半分を切り, 残りは冷凍する leaves the half that was cut.
- Cutting, portioning, wrapping or boxing a leftover just before it's stored, in the same step, is part of storing
  it, and never a second use or an addition to the dish. So is the cooking of 残りは炒めて冷凍する. The trace still
  shows the container.
- A later step may take stored food out, and that's no second use. But a food's name or a step's number means the part that
  isn't stored, if there is one, unless the step says 残り or 冷凍した. A verb with no object goes on with the mixture
  that's under way.
- What's stored whole, even as 全量 or in several portions, has the note that it has after 保存しておく if no step adds
  any of it. If that would have the next food cooked in its pan, it's a question, except after 保存できます.
- A recipe that serves nothing, and leaves no mixture unstored, may end by storing what it has made. That's all that it
  stores after it last mixes or cooks anything. An uncut food only counts if nothing else does. A closing 一晩置く or
  皮は捨てる makes no difference, but 解凍する does.

### Plates and the dish
- 皿に取る, 皿に移しておく and 器に入れて混ぜておく set a food aside, and it's a question if it stays there.
  タレの完成 only names a mixture, unless no later step names a food, a group or a step.
- 皿に移す and 皿にのせる serve a food. But on an empty plate it gets the question that 皿に取る gets, if
  something else is served afterwards and nothing more goes onto the plate or comes off it.
- After a food is taken out or moved onto a plate, a かける, のせる or 添える with no noun goes to that
  plate and serves all that's on it, unless the steps have gone on to another mixture or dish since.
- If no step serves anything, the dish is the last mixture with a food in it, and one that wasn't set
  aside if there is one. It may be one that's stored whole, but never a stored leftover or a raw food.

### Answers
- A line with no = or an empty side is a mistake, and so is a second, different answer in one section. A heading that's
  repeated goes on with its section. Only a file's first mistake is reported, even if it's under the heading of a
  submission that isn't in the run.
- A # between a heading's brackets is part of the name. If a name's own ] would spoil its heading, as in
  `a]#b`, the heading has U+FFFD for it. `[3] = [2]` is an answer, and not a heading.
- An answer of a lone - makes WORDING a filler, like 弱火.
- WORDING matches letter for letter in any width, from left to right. The longest wins, and then the submission's own
  answer. It isn't matched inside an answer, or inside a longer word that the checker reads at that place (カレー in
  カレールー). That may be a word of the dictionary or the list, a verb's form, a unit, a heading or one of the checker's
  own words (調味料, それぞれ).
- Answers reword sentences, and never the layout: an answer of ② at the start of a line doesn't start step 2.
  WORDING has to lie within one line of one sentence, without its closing 。, and to cover whole
  characters, so 1 isn't found in ①.
- Two wordings or answers that the dictionary would spell alike (ﾀﾚ and タレ) are the same one, and the
  first spelling is used. ？, － and, in a line with no =, ＝ may be full-width. Only a plain # starts a comment.

### The sheet
- The sheet has each wording of "what does … mean?" and of `not-listed`, unless it has # or =, with the line that the
  wording itself is on. Wordings that several submissions have with no suggestion come first, commonest first. A
  submission that's named twice counts once.
- A question leaves out spaces, brackets and conditions, but the sheet spells a wording as it's written, from its first
  character to its last (ソテー(強め)する). One that runs over a line break is one wording for each line. It has a space for a tab, and
  U+FFFD for any other control character, which matches that character as a WORDING.
- It suggests a listed ingredient, and never a heading, if that's the only one with the wording's characters in order,
  counting katakana as hiragana. This goes by the wording as a question quotes it.
- An unknown word that's wholly inside an answer (the 粗じお of あらじお = 粗じお) is on the next sheet as it is. Answering that
  line does nothing, so the first answer has to be mended. A wording that's only partly in an answer is on the sheet as
  it's written, with all of that answer's WORDING.
