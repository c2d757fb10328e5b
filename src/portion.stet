// How much a step takes of an ingredient or a mixture.
import ./fraction { Fraction }

pub type Portion =
  | rest                // whatever remains at this step
  | of_whole(Fraction)  // a fraction of the amount that there was at first
  | of_rest(Fraction)   // a fraction of what remains at this step

pub data Taking {
  part: Fraction,  // the fraction of what remains that's taken
  is_short: Bool,  // the step asked for more than remains
}

// Works out what a portion takes, if `left` of the whole remains. A step that asks for too much
// gets all that there is.
pub fn Portion.take_from(self, left: Fraction) -> Taking {
  // Nobody takes more than there is.
  claim result.part.top() <= result.part.bottom()
  claim result.is_short
    == (left.top() == 0 or match self {
      :rest => false
      :of_whole(share) => share.top() * left.bottom() > left.top() * share.bottom()
      :of_rest(share) => share.top() > share.bottom()
    })

  claim if result.is_short {
    result.part.is_ratio(1, 1)
  } else {
    match self {
      :rest => result.part.is_ratio(1, 1)
      :of_whole(share) =>
        result.part.is_ratio(share.top() * left.bottom(), share.bottom() * left.top())
      :of_rest(share) => result.part.is_ratio(share.top(), share.bottom())
    }
  }

  all = fraction.of(1)
  if left.is_zero() { return Taking { part: all, is_short: true } }
  part = match self {
    :rest => all
    :of_whole(share) => share.over(left)
    :of_rest(share) => share
  }

  is_short = part.exceeds(all)
  Taking { part: if is_short { all } else { part }, is_short }
}

test "a third of the whole is half of the two thirds that remain" {
  taking = Portion.of_whole(fraction.of(1, 3)).take_from(fraction.of(2, 3))
  expect taking == Taking { part: fraction.of(1, 2), is_short: false }
}

test "two thirds can't be taken from a half" {
  expect Portion.of_whole(fraction.of(2, 3)).take_from(fraction.of(1, 2)).is_short
}
