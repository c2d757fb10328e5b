// The supplied dictionary, which has every word that the checker knows apart from grammar.
import ./fraction { Fraction }
import ./line
import ./verbs { Action, Verb }

// These are named after the dictionary's sections. A "solid" is a food or something steeped.
pub type FoodKind =
  | food       // can be taken out of a pan again, and can lend a mixture its name
  | seasoning  // blends into whatever it's added to
  | steeped    // a solid that has done its job once it's taken out, such as kombu
  | staple     // such as water, which a recipe may use freely without listing it

pub type PortionWord =
  | share(Fraction)  // 半量
  | rest             // 残り
  | a_little         // 少々
  | to_taste         // 適量

// A Text here is the first word on the entry's line, which stands for all of its aliases.
pub type Meaning =
  | food(Text)
  | family(Text)
  | mixture(Text)
  | byproduct(Text)
  | vessel(Text)
  | dish(Text)
  | verb(Verb)
  | portion(PortionWord)
  | filler

// A collective word such as 野菜 means all of its members, and a general one such as 油 means one.
pub data Family { members: List<Text>, is_collective: Bool }

// A unit that measures food is `size` times its `base`. Others, such as minutes, have no base.
pub data Unit { base: Text?, size: Fraction }

pub type Dictionary {
  pub readonly words: Map<Text, Meaning> = Map(),
  pub readonly units: Map<Text, Unit> = Map(),
  pub readonly kinds: Map<Text, FoodKind> = Map(),
  pub readonly families: Map<Text, Family> = Map(),
  pub readonly parts: Map<Text, List<Text>> = Map(),  // what a food can be separated into
  pub readonly pans: Set<Text> = Set(),  // the vessels that food is heated in
  pub readonly liquids: Set<Text> = Set(),  // the byproducts that hold a mixture's seasonings
  pub readonly can_store: Bool = false,  // it has a verb that stores
  pub readonly longest_word: Int = 0,  // in characters
}

pub data Error { line_number: Int, message: Text }

type Section =
  | foods
  | seasonings
  | steeped
  | staples
  | families
  | general_names
  | parts
  | mixtures
  | liquids
  | scraps
  | bowls
  | pans
  | dishes
  | actions
  | portions
  | units
  | other_units
  | fillers

// What's wrong with one entry, before its line number is added.
data Mistake { message: Text }

pub fn parse(text: Str) -> Dictionary {
  var dictionary = Dictionary {}, section: Section? = none
  for row in line.split(text) {
    whole = line.text_of(row.chars)
    entry = whole.cut('#').0.trim()
    if entry.is_empty() { continue }
    {
      if entry.starts_with("(") {
        section = parse_heading(entry)
      } else {
        dictionary.add_entry(section else fail Mistake { message: "expected a [section]" }, entry)
      }
    } catch mistake {
      fail Error { line_number: row.number, message: mistake.message }
    }
  }

  dictionary
}

fn parse_heading(entry: Str) -> Section {
  name = entry.trim_chars(ascii_set("() ")).lower_ascii()
  Section.from_name(name) else fail Mistake { message: "there's no section [{name}]" }
}

fn Dictionary.add_entry(edit self, section: Section, entry: Str) {
  first = "{entry.cut(' ').0}"
  match section {
    :foods => @add_food(entry, :food)
    :seasonings => @add_food(entry, :seasoning)
    :steeped => @add_food(entry, :steeped)
    :staples => @add_food(entry, :staple)
    :families => @add_family(entry, is_collective: true)
    :general_names => @add_family(entry, is_collective: false)
    :parts => @add_parts(entry)
    :mixtures => @add_words(entry, :mixture(first))
    :liquids => {
      @add_words(entry, :byproduct(first))
      @liquids.add(first)
    }
    :scraps => @add_words(entry, :byproduct(first))
    :bowls => @add_words(entry, :vessel(first))
    :pans => {
      @add_words(entry, :vessel(first))
      @pans.add(first)
    }
    :dishes => @add_words(entry, :dish(first))
    :actions => @add_verbs(entry)
    :portions => @add_portions(entry)
    :units => @add_measures(entry)
    :other_units => @add_units(entry, Unit { base: none, size: fraction.of(1) })
    :fillers => @add_words(entry, :filler)
  }
}

fn cut_at_colon(entry: Str) -> (Str, Str) {
  (before, some(after)) = entry.cut(':') else fail Mistake { message: "expected a colon" }
  if before.is_blank() or after.is_blank() {
    fail Mistake { message: "expected words on both sides of the colon" }
  }

  (before.trim(), after.trim())
}

fn Dictionary.add_words(edit self, words: Str, meaning: Meaning) {
  if words.has(':') {
    fail Mistake { message: "this section's entries have no colon" }
  }

  for word in words.words() {
    // A word that's written out wins over a verb's form that happens to be spelled the same.
    if @words.get(word) is some(earlier) and earlier is not :verb(_) and earlier != meaning {
      fail Mistake { message: "{word} already has another meaning" }
    }

    @put_word(word, meaning)
  }
}

fn Dictionary.put_word(edit self, word: Str, meaning: Meaning) {
  @words[word] = meaning
  @longest_word = max(@longest_word, word.char_count())
}

fn Dictionary.add_food(edit self, entry: Str, kind: FoodKind) {
  name = "{entry.cut(' ').0}"
  if @kinds.has(name) { fail Mistake { message: "{name} already has an entry" } }
  @add_words(entry, :food(name))
  @kinds[name] = kind
}

fn Dictionary.add_family(edit self, entry: Str, is_collective: Bool) {
  (names, members) = cut_at_colon(entry)
  name = "{names.cut(' ').0}"
  @add_words(names, :family(name))
  foods = members.words().map(member => @known_food(member))
  @families.get_or_insert(name, Family { members: [], is_collective }).members.append(foods)
}

fn Dictionary.add_parts(edit self, entry: Str) {
  (whole, parts) = cut_at_colon(entry)
  @parts[@known_food(whole)] = parts.words().map(part => @known_food(part))
}

fn Dictionary.known_food(self, word: Str) -> Text {
  @food_named(word) else fail Mistake { message: "{word} isn't a food above" }
}

fn Dictionary.add_verbs(edit self, entry: Str) {
  (label, words) = cut_at_colon(entry)
  name = label.lower_ascii()
  action = Action.from_name(name) else fail Mistake { message: "there's no action {name}" }
  for word in words.words() {
    if @words.get(word) is some(:verb(earlier)) and earlier.form == :plain {
      if earlier.action != action {
        fail Mistake { message: "{word} already has another action" }
      }
    }

    var forms = verbs.conjugate(word)
    if action == :store {
      forms.append(verbs.potential_forms(word))
      @can_store = true
    }

    for (written, form) in forms {
      // 取っておく is a verb of its own, and not just a form of 取る.
      is_free = match @words.get(written) {
        none => true
        some(:verb(earlier)) =>
          earlier.form is :in_advance | :kept and form is not :in_advance | :kept
        else => false
      }

      if is_free { @put_word(written, :verb(Verb { word, action, form })) }
    }
  }
}

fn Dictionary.add_portions(edit self, entry: Str) {
  (label, words) = cut_at_colon(entry)
  portion: PortionWord = match label {
    "REST" => :rest
    "A_LITTLE" => :a_little
    "TO_TASTE" => :to_taste
    else => :share(parse_size(label))
  }

  if portion is :share(share) and share.exceeds(fraction.of(1)) {
    fail Mistake { message: "a portion can't be more than 1" }
  }

  @add_words(words, :portion(portion))
}

// Reads "個 コ", which is a unit of its own, or "大さじ 大匙: 15 ml".
fn Dictionary.add_measures(edit self, entry: Str) {
  if not entry.has(':') {
    return @add_units(entry, Unit { base: "{entry.cut(' ').0}", size: fraction.of(1) })
  }

  (names, definition) = cut_at_colon(entry)
  [size, other] = definition.words().list()
    else fail Mistake { message: "expected a number and a unit after the colon" }

  unit = @units.get(other) else fail Mistake { message: "{other} isn't a unit above" }
  @add_units(names, Unit { base: unit.base, size: parse_size(size).times(unit.size) })
}

fn Dictionary.add_units(edit self, names: Str, unit: Unit) {
  for name in names.words() {
    if @units.has(name) { fail Mistake { message: "{name} is already a unit" } }
    @units[name] = unit
    @longest_word = max(@longest_word, name.char_count())
  }
}

fn parse_size(text: Str) -> Fraction {
  if fraction.parse(text) is some(size) and not size.is_zero() { return size }
  fail Mistake { message: "expected a number above zero, and found {text}" }
}

// Returns the main name of the food that this word is an alias of.
pub fn Dictionary.food_named(self, word: Str) -> Text? {
  if @words.get(word) is some(:food(name)) { name } else { none }
}
