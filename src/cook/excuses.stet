// Wording that may explain why no step adds an ingredient, so that it only gets a question.
part of cook

type Excuses {
  prepared_as_family: Set<Int> = Set(),  // what 野菜を切る has cut
  has_added_family: Bool = false,
  described: Set<Int> = Set(),  // what まで has spoken of as cooking
}

// Whether this is named as 野菜, either here or in the 野菜を切る that a ① stands for.
fn Cook.is_named_as_family(self, referent: Referent) -> Bool {
  if referent.mention.thing is not :step(_) | :it { return @is_family(referent.mention) }
  referent.item() is some(item) and @excuses.prepared_as_family.has(item)
}

// This comes after the last step, since a step that does add an ingredient settles what was meant.
fn Cook.excuse_never_added(edit self) {
  for item, entry in @listed {
    may_be_member = @excuses.has_added_family and not @dictionary.words.has(entry.name)
    is_explained = may_be_member or entry.may_be_remark or @excuses.described.has(item)
    if is_explained and @kitchen.is_untouched(item) { @kitchen.excuse(item) }
  }
}
