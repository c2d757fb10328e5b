// A sauce that has gone into a pan may be named again, but no more of it can be added.
import ./samples { outline, printed }

const teriyaki = "ぶり 2切れ / 【タレ】 / 醤油 大さじ2 / みりん 大さじ2"

test "a sauce that's in the pan can be coated on and poured over, but not added again" {
  start = "1. フライパンでぶりを焼く。 / 2. タレを加える。 / 3. タレを絡める。"
  expect printed(teriyaki, "{start} / 4. 皿に盛り、フライパンに残ったタレをかける。", :both) == []
  expect printed(teriyaki, "{start} / 4. タレを加える。 / 5. 皿に盛る。", :both) == [
    "10:4: problem: タレ (醤油、みりん) is used again, but none is left after step 2 [used-twice]",
  ]
}

test "once a sauce is in the pan, only a step that asks for more of it is a problem" {
  (listed, sauce, making) = each(
    (teriyaki, "タレ", ""),
    (teriyaki, "タレ", "タレを混ぜておく。"),
    ("ぶり 2切れ / ★醤油 大さじ2 / ★みりん 大さじ2 / ★小ねぎ 1本", "★", ""),
    (
      "ぶり 2切れ / 醤油 大さじ2 / みりん 大さじ2 / 酒 大さじ1",
      "タレ",
      "醤油とみりんと酒でタレを作る。",
    ),
  )
  (step, found) = each(
    ("{sauce}を絡める。", List<Text>()),
    ("ぶりに{sauce}を絡める。", []),
    ("ぶりを{sauce}{each("に", "と", "で")}絡める。", []),
    ("皿に盛り、フライパンに残った{sauce}をかける。", []),
    ("ぶりを皿に盛り、フライパンに残った{sauce}をぶりにかける。", []),
    ("皿に盛る。フライパンに残った{sauce}を熱してかける。", []),
    ("皿に盛り、残った{sauce}をかける。", ["9 question used-twice"]),
    ("皿に盛り、残りの{sauce}をかける。", ["9 problem used-twice"]),
    ("残りの{sauce}を絡める。", ["9 problem used-twice"]),
    ("{sauce}を絡め、{sauce}を加える。", ["9 problem used-twice"]),
    ("フライパンに残った{sauce}をかけ、{sauce}を加える。", ["9 problem used-twice"]),
  )
  steps = "{making}{each("フライパンで", "")}ぶりを焼く。 / {sauce}を加える。 / {step}"
  expect outline(listed, steps, :both) == found
}

test "the sauce in the pan isn't the part that was kept back" {
  start = "{each("", "タレを混ぜておく。")}フライパンでぶりを焼く。 / タレの半量を加える。"
  [note] = printed(teriyaki, "{start} / 皿に盛り、フライパンに残ったタレをかける。", :both)
    else panic("one note")
  expect note.contains("problem: 1/2 of ")

  // Here the pan is where the rest goes.
  rest =
    each("フライパンに残ったタレを加える。", "フライパンに残ったタレをかける。", "タレを絡める。")
  expect printed(teriyaki, "{start} / {rest} / 皿に盛る。", :both) == []
}

test "a sauce that's in with another food is used again by 絡める" {
  steps = "豚肉にタレをかける。 / フライパンでぶりを焼く。 / タレを絡める。 / 豚肉を加える。"
  expect outline("豚肉 / {teriyaki}", steps, :both) == ["10 problem used-twice"]
}

test "the sauce that's left in a pan needs no name of its own" {
  steps = "フライパンでぶりを焼き、醤油を加える。 / 皿に盛り、フライパンに残ったタレをかける。"
  expect printed("ぶり / 醤油", steps, :both) == []
}

test "a sauce that's boiled down after the food is out can be poured by its name" {
  start =
    "フライパンでぶりを焼き、タレを加える。 / ぶりを取り出す。 / フライパンに残ったタレを煮詰める。"
  expect outline(teriyaki, "{start} / ぶりを皿に盛り、タレをかける。") == []
}
