// What a noun phrase in a step refers to, and how much of it.
import ./fraction { Fraction }
import ./line { Quote }
import ./portion { Portion }
import ./quantity { Measure }
import ./verbs { Action }
import ./words { Word }

pub type Thing =
  | food(Text)
  | family(Text)
  | group(Text)
  | unused_of(Text)  // what's unused of a group, which 下味をつける adds
  | step(Int)
  | mixture(Text)
  | pan_sauce(bowl: Int, has_food: Bool)  // フライパンに残ったタレ, once its pan has been found
  | described(List<Mention>)              // what 玉ねぎが透き通るまで炒める cooks
  | byproduct(Text)
  | vessel(Text)
  | dish(Text)
  | everything  // 材料
  | seasonings  // 調味料
  | it          // それ, or a portion by itself
  | here        // そこ

pub type Extent =
  | unsaid
  | portion(Portion)
  // 残りの半分, which is all of the rest if that's a half, or else half of it
  | remaining(Fraction)
  | measure(Measure)
  | a_little  // some of it, but not how much
  | to_taste

// What's done to a food. The verb is as the dictionary gives it, and the manner is a word such as
// 薄く.
pub data Treatment { action: Action, verb: Text = "", manner: Text = "" }

pub data Mention {
  thing: Thing,
  quote: Quote,
  extent: Extent = :unsaid,
  stated: Measure? = none,  // the 大さじ1 of 残りの砂糖大さじ1, which may be less than the rest
  owner: Thing? = none,  // the ★ of ★の砂糖, or the レモン of レモンの皮
  listed_under: Thing? = none,  // the 野菜 of 野菜(玉ねぎ、にんじん), for each of those
  except: List<Mention> = [],  // the ねぎ of ねぎ以外の材料
  treatment: Treatment? = none,  // つぶしたバナナ, 刻みねぎ
  left_in: Text? = none,  // the フライパン of フライパンに残ったタレ
  is_leftover: Bool = false,  // 残ったタレ, and not 残りのタレ
  is_another: Bool = false,  // 別のボウル
  is_earlier: Bool = false,  // 同じボウル, 取っておいたねぎ
  is_returned: Bool = false,  // the 野菜 of 野菜を戻す
  is_edge: Bool = false,  // にんじんの先, and not all of the carrot
  is_all: Bool = false,  // 全ての材料, 材料を全て, or a bare 材料
  is_unlisted: Bool = false,  // 塩(分量外)
  is_loose: Bool = false,  // the wording may mean less of it than it's taken to
  is_contents: Bool = false,  // 鍋の中身, and not the 鍋 itself
}

// Returns a noun for whatever is understood at this place, as if the step had said それ.
pub fn Mention.it(take quote: Quote) -> Mention { Mention { thing: :it, quote } }

// Whether this is 材料, 全ての材料 or ★以外の材料, and not 残りの材料 or 切った材料.
pub fn Mention.means_all_ingredients(self) -> Bool {
  @thing == :everything and (@is_all or not @except.is_empty()) and not @extent.is_of_rest()
}

// Adds a portion word that follows the noun. If it asks for a part of the noun, as in
// 残りの砂糖の半量, it can't just be saying how much remains.
pub fn Mention.add_extent(edit self, next: Extent, is_part: Bool) {
  if @extent == :portion(:rest) and next is :measure(measure) { @stated = measure }
  joined = @extent.then(next)
  @extent = if is_part and next is :portion(:of_whole(_)) and joined is :remaining(share) {
    :portion(:of_rest(share))
  } else {
    joined
  }
}

pub fn thing_of(word: Word) -> Thing? {
  match word {
    :known(:food(name)) => :food(name)
    :known(:family(name)) => :family(name)
    :known(:mixture(name)) => :mixture(name)
    :known(:byproduct(name)) => :byproduct(name)
    :known(:vessel(name)) => :vessel(name)
    :known(:dish(name)) => :dish(name)
    :group(label) => :group(label)
    :step(number) => :step(number)
    :everything(_) => :everything
    :seasonings => :seasonings
    :it => :it
    :here => :here
    else => none
  }
}

pub fn extent_of(word: Word) -> Extent? {
  match word {
    :known(:portion(:share(share))) | :quantity(:share(share)) => :portion(:of_whole(share))
    :known(:portion(:rest)) => :portion(:rest)
    :known(:portion(:a_little)) | :quantity(:rough) => :a_little
    :known(:portion(:to_taste)) => :to_taste
    :quantity(:measure(measure)) => :measure(measure)
    else => none
  }
}

// Joins two portion words, as in 残りの半分 or 残りの大さじ1.
pub fn Extent.then(take self, take next: Extent) -> Extent {
  match (self, next) {
    (:portion(:rest), :portion(:of_whole(share))) => :remaining(share)
    (:portion(:of_whole(outer)), :portion(:of_whole(inner))) =>
      :portion(:of_whole(outer.times(inner)))
    (_, :unsaid) => self
    // The second word only restates the first, as in 半量(大さじ1).
    (:portion(_) | :remaining(_) | :measure(_), :measure(_)) => self
    else => next
  }
}

pub fn Extent.is_fraction(self) -> Bool {
  self is :portion(:of_whole(_) | :of_rest(_)) | :remaining(_)
}

pub fn Extent.is_of_rest(self) -> Bool { self is :portion(:rest | :of_rest(_)) | :remaining(_) }

pub fn Extent.is_exact(self) -> Bool { self is :portion(_) | :remaining(_) | :measure(_) }

pub fn Extent.divides(self) -> Bool { self is not :unsaid | :to_taste }

pub fn Thing.is_container(self) -> Bool { self is :vessel(_) | :dish(_) }

// Returns what "owner の head" refers to, or none if that can't be followed.
pub fn qualify(take owner: Mention, take head: Mention) -> Mention? {
  is_earlier = owner.is_earlier or head.is_earlier
  extent = owner.extent.then(head.extent)
  as_owner = Mention { ..owner, extent, is_earlier }
  as_head = Mention {
    ..head,
    extent,
    is_earlier,
    is_another: owner.is_another or head.is_another,
    owner: owner.thing,
    treatment: head.treatment else owner.treatment,
  }

  match (owner.thing, head.thing) {
    (:vessel(_) | :dish(_), :everything) => Mention { ..as_owner, is_contents: true }
    (_, :everything | :seasonings | :it) => as_owner
    (:group(_), :food(_) | :family(_)) => as_head
    (:group(_), :mixture(_)) => as_owner
    (:food(_) | :family(_) | :group(_) | :mixture(_), :vessel(_) | :dish(_)) => as_owner
    (_, :byproduct(_) | :mixture(_)) => as_head
    (:step(_) | :vessel(_) | :dish(_), _) => Mention { ..as_head, is_earlier: true }
    else => none
  }
}

test "a portion of the rest isn't a portion of the whole" {
  half = fraction.of(1, 2)
  expect Extent.portion(:rest).then(:portion(:of_whole(half))) == :remaining(half)
}
