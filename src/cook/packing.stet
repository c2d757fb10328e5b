// Cutting, wrapping or boxing a food on its way to the fridge, which adds it to nothing.
part of cook

// Joins 冷蔵庫で保存する。 to the sentence before it, which may have packed what it stores.
fn with_storing_joined(sentences: [List<Token>]) -> List<List<Token>> {
  var joined = List<List<Token>>()
  for sentence in sentences {
    if only_stores(sentence) and joined.last()?.last()?.word is some(:known(:verb(_))) {
      joined[joined.size - 1].append([Token { ..sentence[0], word: :comma }] + sentence)
    } else {
      joined.push(sentence)
    }
  }

  joined
}

fn only_stores(sentence: [Token]) -> Bool {
  sentence.last()?.word is some(:known(:verb(verb)))
    and verb.action == :store
    and verb.form != :negative
    and sentence[..sentence.size - 1].all(token => {
      token.word is :known(:filler) | :quantity(:other) | :particle(_) | :comma
    })
}

// Makes one clause of 残りは刻んで保存容器に入れて冷凍する, which stores the 残り.
fn with_packing_joined(dictionary: Dictionary, take sentence: List<Clause>) -> List<Clause> {
  var joined = List<Clause>()
  for clause in take sentence {
    is_bare = clause.action == :store and clause.objects.is_empty()
    if is_bare and packing_start(dictionary, joined) is some(start) {
      packing = joined.split_off(start)
      boxing = packing.last_where(step => boxes(dictionary, step))
      joined.push(Clause {
        ..clause,
        objects: packing[0].objects,
        targets: boxing?.targets else [],
        boxed_at: boxing?.quote,
        is_topical: packing[0].is_topical,
      })
    } else {
      joined.push(clause)
    }
  }

  joined
}

// If the last of these clauses only get one thing ready to be stored, returns the first that does.
fn packing_start(dictionary: Dictionary, earlier: [Clause]) -> Int? {
  var start: Int? = none, is_cooked = false
  for at, clause in reverse earlier {
    if clause.is_relative or not foods_among(clause.targets + clause.means).is_empty() { break }
    if clause.action is :cook | :drain { is_cooked = true }
    is_handled = clause.action is :prepare | :divide | :set_aside | :cook | :drain
      or verbs.is_wrapping(clause.verb)
      or (clause.action == :put and has_no_target(clause) and not clause.place.is_empty())
    if packs(dictionary, clause) {
      // 保存袋に豚肉と塩を入れる adds one to the other.
      if not is_cooked and (clause.objects.size <= 1 or clause.is_topical) { start = at }
    } else if not is_handled {
      break
    }

    // The peel of 残りは皮をむいて冷凍する isn't what's stored.
    is_scrap = clause.objects.all(noun => noun.thing is :byproduct(_))
    if clause.objects.is_empty() { continue }
    if is_scrap and at > 0 and earlier[at - 1].quote == clause.quote { continue }

    // 残りの玉ねぎを炒めて保存する finishes the dish, but 残りの玉ねぎは炒めて保存する doesn't.
    is_spare = clause.objects.all(noun => {
      noun.extent.is_of_rest() and (not is_cooked or clause.is_topical or noun.is_leftover)
    })

    is_kept = clause.action == :set_aside
      and (is_scrap or clause.objects.all(noun => noun.extent.divides()))
    if is_spare or is_kept or (is_scrap and clause.is_topical) { start = at }
    break
  }

  start
}

// The ボウル of ボウルに残ったタレ is only where the sauce comes from.
fn has_no_target(clause: Clause) -> Bool {
  clause.targets.size == clause.objects.count(noun => noun.left_in is not none)
}

fn boxes(dictionary: Dictionary, clause: Clause) -> Bool {
  clause.action is :put | :prepare | :divide | :set_aside
    and clause.targets.last()?.thing is some(:vessel(name) | :dish(name))
    and not dictionary.pans.has(name)
}

// A dictionary has 冷蔵庫 and ラップ among its fillers, so only their names say that they hold
// food.
fn packs(dictionary: Dictionary, clause: Clause) -> Bool {
  is_put_away = (clause.action == :put or verbs.is_wrapping(clause.verb))
    and clause.targets.is_empty()
    and ["庫", "室", "ラップ", "ホイル"].any(ending => clause.place.ends_with(ending))
  is_put_away or boxes(dictionary, clause)
}

// Puts these in the container of 保存容器に入れて保存する, and returns all that's then in it.
fn Cook.box(edit self, sources: [Source], container: Mention, verb: Quote) -> Source {
  (:vessel(name) | :dish(name)) = container.thing else panic("the noun is a container")
  storing = replace(edit @site.quote, verb)
  id = if @vessel_meant(container, :put) is some(open) and @can_store_from(open) {
    open
  } else {
    @kitchen.add_bowl(@site)
  }

  @kitchen.set_vessel(id, name, is_pan: false)
  for source in sources {
    if source.bowl() != id { _ = @take(source, :bowl(id)) }
  }

  @site.quote = storing
  @locate(refer_to_bowls(Mention.it(verb), [id]), none)[0]
}
