// The kinds of action that a step can ask for, and how their Japanese verbs are conjugated.
import ./line

pub type Action =
  | prepare    // changes something without moving it, as in cutting
  | divide     // splits something, so that later steps can take portions of it
  | put        // puts something in a bowl or a pan, which may be a new one
  | add        // adds something to a mixture that's under way
  | top        // puts something on what was last handled
  | mix        // stirs things together
  | beat       // like mix, but it's also done to one food alone
  | cook       // heats something in a pan
  | make       // gives a mixture its name
  | set_aside  // takes something out, or keeps it for later
  | drain      // throws away the liquid
  | discard    // throws something away
  | store      // saves something for another day
  | serve      // puts something on the table

pub type Form =
  | plain       // 加える, 加えて, 加えます
  | stem        // 加え, which may also be part of a longer word
  | past        // 加えた, which may describe the next noun
  | condition   // 加えたら
  | in_advance  // 加えておく
  | kept        // 加えておいた
  | negative    // 加えない, 加えずに
  | potential   // 保存できる, which only a verb that stores has

// `word` is how the dictionary gives it.
pub data Verb { word: Text, action: Action, form: Form }

// A dictionary has 溶かす among 溶く and 泡立てる, so only the word itself says that there's heat.
pub fn is_melting(word: Str) -> Bool { word is "溶かす" | "とかす" | "融かす" }

// A dictionary has these among 入れる and かける, which leave nothing on the food.
pub fn is_dipping(word: Str) -> Bool {
  is_coating(word)
    or word is "浸す" | "ひたす" | "漬ける" | "つける" | "漬け込む" | "つけ込む" | "くぐらせる"
      | "衣をつける" | "下味をつける"
}

pub fn is_coating(word: Str) -> Bool { word is "絡める" | "からめる" }

// A dictionary has 包む among かける and のせる, but with ラップ it puts a food on nothing.
pub fn is_wrapping(word: Str) -> Bool { word is "包む" | "くるむ" }

// A dictionary has 取っておく among 取り出す and 残す, which don't say that a thing is for later.
pub fn is_keeping(word: Str) -> Bool { word.ends_with("おく") or word.ends_with("置く") }

// A dictionary has these among 加える, which doesn't say that a food has been taken out.
pub fn is_returning(word: Str) -> Bool { word is "戻す" | "もどす" | "戻し入れる" | "もどし入れる" }

// A dictionary has these among 残す and 取り分ける, which can be said of an unused food.
pub fn is_lifting(word: Str) -> Bool { word is "取り出す" | "とり出す" | "引き上げる" | "取る" }

// A dictionary has 切り落とす among 捨てる and 取り除く, which needn't cut anything.
pub fn is_cutting(word: Str) -> Bool { word.contains("切") }

// A dictionary has 解凍 among 置く and 冷やす, which leave a stored food where it is.
pub fn is_thawing(word: Str) -> Bool { word.contains("解凍") }

// Whether a verb that stores, as it's written, only says what can be done, as 保存できます does.
pub fn is_possibility(written: Str) -> Bool { written.contains("でき") }

// A dictionary has these among 盛る, but they can be said of a sauce too.
pub fn is_finishing(word: Str) -> Bool {
  word is "完成" | "出来上がり" | "できあがり" | "出来上がる"
}

// Whether a verb only takes a food out of its pan, as in 皿に取る or 皿に移しておく.
pub fn is_taking_out(word: Str, is_in_advance: Bool) -> Bool {
  word is "取る" | "とる" or (word == "移す" and is_in_advance)
}

// Whether a verb may either serve a food on a plate, or only leave it there for now.
pub fn may_park(word: Str) -> Bool { word is "移す" | "うつす" or is_laying(word) }

// A dictionary has these among まぶす and 絡める, which aren't what's done last to a plate.
pub fn is_garnishing(word: Str) -> Bool {
  is_laying(word) or word is "添える" | "そえる" | "かける" | "掛ける" | "回しかける" | "ふりかける"
}

fn is_laying(word: Str) -> Bool { word is "のせる" | "乗せる" | "載せる" }

// A dictionary has these among verbs that need no water, such as 焼く and 切る.
pub fn is_boiling(word: Str) -> Bool { word.contains("ゆで") or word.contains("茹") }

pub fn is_soaking(word: Str) -> Bool {
  ["水にさらす", "水に晒す", "水に取る", "水にとる"].any(ending => word.ends_with(ending))
}

// Whether a verb that drains pours the water off, and doesn't just dry the food, as 水気を切る
// does.
pub fn is_pouring_off(word: Str) -> Bool {
  ["湯", "ザル", "ざる", "ゆで", "茹で", "水を", "水切り"].any(piece => word.contains(piece))
}

// Whether a word ends as a verb that describes a noun does, like 残った and unlike 残り.
pub fn is_state(word: Str) -> Bool { word.ends_with("た") or word.ends_with("ている") }

// A dictionary has トッピング among its mixtures, but with する it's also a verb.
pub fn is_topping(word: Str) -> Bool { word == "トッピング" }

// Whether a noun and its verb say to season or coat a food, as 衣 and つける do.
pub fn is_seasoning(noun: Str, verb: Str) -> Bool {
  noun is "下味" | "衣" | "味付け" | "味つけ" and verb is "つける" | "付ける" | "する"
}

// The parts of a verb that endings are joined to. For 焼く they're 焼き, 焼いて, 焼いた and 焼か.
data Bases { stem: Text, te: Text, ta: Text, negative: Text }

table godan_endings(last: Char) -> (Str, Str, Str, Str)? {
  'う' => ("い", "って", "った", "わ")
  'く' => ("き", "いて", "いた", "か")
  'ぐ' => ("ぎ", "いで", "いだ", "が")
  'す' => ("し", "して", "した", "さ")
  'つ' => ("ち", "って", "った", "た")
  'ぶ' => ("び", "んで", "んだ", "ば")
  'む' => ("み", "んで", "んだ", "ま")
  'る' => ("り", "って", "った", "ら")
  else => none
}

fn ichidan_bases(stem: Str) -> Bases {
  Bases { stem, te: "{stem}て", ta: "{stem}た", negative: stem }
}

// An ichidan verb's stem ends in a kanji, or in a kana with the vowel i or e.
fn may_end_ichidan_stem(c: Char) -> Bool {
  c is not 'ぁ'..='ん' or "いきぎしじちにひびみりえけげせぜてでねへべめれ".contains("{c}")
}

// Returns every form of a verb that's given in its dictionary form. Any other word is taken as a
// noun that's followed by する, such as みじん切り.
pub fn conjugate(word: Str) -> List<(Text, Form)> {
  chars = word.char_list()
  last = chars.last() else return []
  if word.strip_suffix("する") is some(noun) { return inflect(word, ichidan_bases("{noun}し")) }
  (stem, te, ta, negative) = godan_endings(last)
    else return [("{word}", Form.stem)]
      + ["", "に", "を"].flat_map(link => conjugate("{word}{link}する"))

  root = line.text_of(chars[..chars.size - 1])
  godan = Bases { stem: root + stem, te: root + te, ta: root + ta, negative: root + negative }
  var forms = inflect(word, godan)

  // Spelling doesn't say how 煮る and 切る conjugate, so such a verb gets both sets of forms.
  if last == 'る' and root.char_list().last() is some(before) and may_end_ichidan_stem(before) {
    forms.append(inflect(word, ichidan_bases(root)))
  }

  forms
}

// Returns 保存できる and 保存できます. A dictionary may give that verb as 保存する or as 保存.
pub fn potential_forms(word: Str) -> List<(Text, Form)> {
  noun = word.trim_suffix("する")
  [("{noun}できる", :potential), ("{noun}できます", :plain)]
}

fn inflect(word: Str, bases: Bases) -> List<(Text, Form)> {
  var forms: List<(Text, Form)> = [("{word}", :plain), (bases.stem, :stem), (bases.ta, :past)]
  add_forms(edit forms, bases.stem, "ます ました ましょう ながら つつ", :plain)
  add_forms(edit forms, bases.stem, "ません", :negative)
  forms.push((bases.te, :plain))
  add_forms(edit forms, bases.te, "から ください 下さい いく いき いきます あげる あげます", :plain)
  add_forms(
    edit forms,
    bases.te,
    "おく おき おきます おいて おきましょう おいてください 置く",
    :in_advance,
  )
  add_forms(edit forms, bases.te, "おいた あった ある", :kept)
  add_forms(edit forms, bases.ta, "ら", :condition)
  add_forms(edit forms, bases.ta, "後 あと まま", :plain)
  add_forms(edit forms, bases.negative, "ない ないで ないでください ないように ず ずに", :negative)
  forms
}

fn add_forms(edit forms: List<(Text, Form)>, base: Str, endings: Str, form: Form) {
  for ending in endings.words() { forms.push(("{base}{ending}", form)) }
}

test "each kind of verb is conjugated" {
  (verb, written, form) = each(
    ("加える", "加えて", Form.plain),
    ("加える", "加え", :stem),
    ("焼く", "焼いたら", :condition),
    ("注ぐ", "注いだ", :past),
    ("煮る", "煮ます", :plain),
    ("切る", "切っておく", :in_advance),
    ("取る", "取っておいた", :kept),
    ("捨てる", "捨てずに", :negative),
    ("熱する", "熱して", :plain),
    ("みじん切り", "みじん切りにして", :plain),
  )
  expect conjugate(verb).has(("{written}", form))
}

expect not conjugate("ふる").any(((written, _)) => written == "ふ")
