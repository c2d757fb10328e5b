import ./samples
import ./line

fn find(listed: Str, name: Str, spelling: Str) -> Candidates {
  supplied = samples.full_dictionary
  candidates(supplied, ingredients.read_list(supplied, line.split(listed)), name, spelling)
}

test "a name that's listed twice means the unmarked one first" {
  expect find("★砂糖\n塩\nお砂糖", "砂糖", "砂糖")
    == Candidates { items: [2, 0], means_one: true, is_loose: false }
}

test "two cuts of one food are told apart by their spelling" {
  expect find("鶏もも肉\n鶏むね肉", "鶏肉", "鶏むね肉").items[0] == 1
  expect find("鶏もも肉\n鶏むね肉", "鶏肉", "鶏肉")
    == Candidates { items: [0, 1], means_one: false, is_loose: true }
}

test "a family means all of its members, and a general name the likeliest" {
  expect find("玉ねぎ\n豚肉\n人参", "野菜", "野菜")
    == Candidates { items: [0, 2], means_one: false, is_loose: true }
  expect find("ごま油\nサラダ油", "油", "油")
    == Candidates { items: [1, 0], means_one: true, is_loose: true }
  expect find("ラム肉\n塩", "肉", "肉").items == [0]
}

test "a step may be more or less exact than the list" {
  expect find("薄口醤油", "しょうゆ", "しょうゆ").items == [0]
  expect find("ネギ", "長ねぎ", "長ねぎ").items == [0]
  expect find("冷凍ブロッコリーの房", "ブロッコリー", "ブロッコリー").items == [0]
  expect find("玉ねぎ\nごま油", each("ねぎ", "ごま"), "ごま").items.is_empty()
}

test "野菜 takes a listed ねぎ" {
  expect find("にんじん\nねぎ", "野菜", "野菜").items == [0, 1]
}

test "a family takes whichever listed name a step could call one of its members" {
  supplied = samples.full_dictionary
  for listed_name, _ in supplied.families {
    listed = ingredients.read_list(supplied, line.split(listed_name))
    for name, family in supplied.families {
      if not family.is_collective { continue }
      has_member = family.members.any(food => candidates(supplied, listed, food, food).items == [0])
      if has_member {
        expect (listed_name, candidates(supplied, listed, name, name).items) == (listed_name, [0])
      }
    }
  }
}
