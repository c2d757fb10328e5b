// A verb may have a group's name in it, as 下味をつける has if the list has 【下味】.
import ./samples { outline, printed }

test "下味をつける adds the group of that name" {
  (name, step) = each(("下味", "下味をつける"), ("衣", "衣をつける"), ("味付け", "味付けをする"))
  expect printed(
    "豚肉 200g / 【{name}】 / 酒 大さじ1 / 塩 小さじ1",
    "1. 豚肉に{step}。 / 2. フライパンで豚肉を焼く。 / 3. 皿に盛る。",
    :both,
  ) == []
}

table Seasoning | heading: Str | verb: Str {
  marinade      | "【下味】"   | "下味をつける"
  batter        | "【衣】"     | "衣をつける"
  flavor        | "■味付け"    | "味付けをする"
}

test "seasoning with a group adds all that's unused of it, once" {
  seasoning = each(Seasoning.all)
  listed = "豚肉 200g / ごま 5g / {seasoning.heading} / 酒 大さじ1 / 卵 1個 / 片栗粉 5g"
  earlier = each(
    "豚肉を切る。",
    "豚肉に酒をかける。",
    "豚肉に酒の半量をかける。",
    "卵を溶いておく。",
    "酒と卵と片栗粉を混ぜておく。",
  )
  food = each("豚肉に", "豚肉は", "豚肉を切り、")
  steps = "{earlier} / {food}{seasoning.verb}。 / フライパンで焼く。"
  expect printed(listed, "{steps} / ごまをかける。", :both) == []
  expect outline(listed, steps, :both) == ["3 problem never-added"]
  expect outline(listed, "{steps} / ごまと{each("酒", "片栗粉")}を加える。", :both)
    == ["12 problem used-twice"]
}

test "a sentence that seasons with members adds only those" {
  seasoning = each(Seasoning.all)
  listed = "豚肉 200g / {seasoning.heading} / 酒 大さじ1 / 塩 小さじ1"
  start = each("豚肉に酒で", "豚肉を切り、酒で", "豚肉に酒をかけて")
  expect outline(listed, "{start}{seasoning.verb}。 / 豚肉を焼く。", :both)
    == ["5 problem never-added"]
}

test "a food that's described as seasoned has its group on it" {
  listed = "豚肉 200g / 【下味】 / 酒 大さじ1 / 塩 小さじ1"
  expect printed(listed, "下味をつけた豚肉を焼く。", :both) == []
  expect outline(listed, "酒で下味をつけた豚肉を焼く。", :both) == ["5 problem never-added"]
}

test "調味料 names the members that a sentence seasons with" {
  listed = "豚肉 200g / 【下味】 / 酒 大さじ1 / 塩 小さじ1"
  expect printed(listed, "豚肉に調味料で下味をつける。", :both) == []
}

test "seasoning with something else leaves a group that a later step adds" {
  listed = "豚肉 200g / 塩 1g / 【味付け】 / 酒 大さじ1 / 醤油 大さじ1"
  steps = "豚肉に塩で味付けする。 / 味付けした豚肉を焼く。 / 酒と醤油を加える。"
  expect printed(listed, steps) == []
}
