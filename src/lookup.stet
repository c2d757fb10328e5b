// Finds which entries of the ingredient list a name or a mark stands for.
import ./dictionary { Dictionary }
import ./ingredients { Ingredient }

pub data Candidates {
  items: List<Int>,
  means_one: Bool,  // a step uses the first of them that's left, and not all of them
  is_loose: Bool,   // the name may mean fewer of them, or another
}

pub fn members(listed: [Ingredient], label: Text) -> List<Int> {
  // A group stands for each ingredient that has its mark, and for no other.
  claim every item in 0..listed.size { result.has(item) == listed[item].groups.has(label) }
  claim every item in result { 0 <= item < listed.size }
  claim result.all_distinct(item => item)

  positions(listed, ingredient => ingredient.groups.has(label))
}

fn positions(listed: [Ingredient], is_wanted: fn(Ingredient) -> Bool) -> List<Int> {
  var found = List<Int>()
  for item, ingredient in listed {
    if is_wanted(ingredient) { found.push(item) }
  }

  found
}

// Looks up a food or a family by its main name. `spelling` is the alias that the step uses.
pub fn candidates(
  dictionary: Dictionary,
  listed: [Ingredient],
  name: Str,
  spelling: Str,
) -> Candidates {
  parts = positions(listed, ingredient => ingredient.whole == name)
  if not parts.is_empty() {
    others = positions(listed, ingredient => ingredient.name == name)
    return Candidates { items: parts + others, means_one: false, is_loose: not others.is_empty() }
  }

  same = positions(listed, ingredient => ingredient.name == name)
  if not same.is_empty() {
    // A list may have both 鶏もも肉 and 鶏むね肉, or 砂糖 in two places.
    exact = same.filter(item => listed[item].spelling == spelling)
    is_shared =
      exact.is_empty() and same.any(item => listed[item].spelling != listed[same[0]].spelling)
    if is_shared and listed[same[0]].kind == :food {
      return Candidates { items: same, means_one: false, is_loose: true }
    }

    items = same.sorted_by(item => (not listed[item].groups.is_empty(), not exact.has(item)))
    return Candidates { items, means_one: true, is_loose: false }
  }

  if dictionary.families.get(name) is some(family) {
    related = family_entries(dictionary, listed, name, spelling)
    unmarked = related.filter(item => listed[item].groups.is_empty())
    items = if family.is_collective and not unmarked.is_empty() { unmarked } else { related }
    return Candidates {
      items: items.sorted_by(item => not listed[item].groups.is_empty()),
      means_one: not family.is_collective,
      is_loose: items.size > 1,
    }
  }

  // The list may be more exact than the step (薄口しょうゆ), or less (ねぎ).
  var similar = positions(
    listed,
    ingredient => ingredient.spelling.ends_with(spelling)
      or ingredient.name.ends_with(name)
      or dictionary.families.get(ingredient.name) is some(family) and family.members.has(name),
  )
  for item in unknown_names_with(dictionary, listed, spelling) { similar.push_unique(item) }
  Candidates { items: similar, means_one: true, is_loose: similar.size > 1 }
}

// Returns all of a family's entries, even those that are marked.
pub fn family_entries(
  dictionary: Dictionary,
  listed: [Ingredient],
  name: Str,
  spelling: Str,
) -> List<Int> {
  family = dictionary.families.get(name) else return []

  // 野菜 takes a listed ねぎ, since that may be 長ねぎ.
  general = positions(
    listed,
    ingredient => family.is_collective
      and dictionary.families.get(ingredient.name) is some(other)
      and other.members.any(food => family.members.has(food)),
  )
  family.members.flat_map(member => positions(listed, ingredient => ingredient.name == member))
    + general
    + unknown_names_with(dictionary, listed, spelling)
}

// Returns the ingredients that the dictionary lacks, and whose names have this word in them.
pub fn unknown_names_with(dictionary: Dictionary, listed: [Ingredient], word: Str) -> List<Int> {
  positions(
    listed,
    ingredient => not dictionary.words.has(ingredient.name) and ingredient.name.contains(word),
  )
}
