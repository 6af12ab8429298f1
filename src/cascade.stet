// Decides which of the declarations that apply to an element win.
import ./selectors { Specificity }

// `is_inline` is true for a declaration in the tag's own style attribute. `order` is greater for a
// declaration that's written later.
pub data Rank { is_important: Bool, is_inline: Bool, specificity: Specificity, order: Int }

// The rule, clause by clause: importance, then the tag's own style, then specificity, then order.
pub spec fn beats(a: Rank, b: Rank) -> Bool {
  if a.is_important != b.is_important { return a.is_important }
  if a.is_inline != b.is_inline { return a.is_inline }
  if a.specificity.ids != b.specificity.ids { return a.specificity.ids > b.specificity.ids }
  if a.specificity.classes != b.specificity.classes {
    return a.specificity.classes > b.specificity.classes
  }

  if a.specificity.tags != b.specificity.tags { return a.specificity.tags > b.specificity.tags }
  a.order > b.order
}

pub fn Rank.outranks(self, other: Rank) -> Bool {
  claim result == beats(self, other)

  @key() > other.key()
}

// Sorting by this puts the weakest first.
pub fn Rank.key(self) -> (Bool, Bool, Int, Int, Int, Int) {
  (@is_important, @is_inline, @specificity.ids, @specificity.classes, @specificity.tags, @order)
}

// Nothing in a sheet can overrule what the writer marked as important on the tag itself, and no
// ordinary rule can overrule anything on the tag, however specific or late it is.
claim every own: Rank, rule: Rank {
  if own.is_inline and not rule.is_inline and (own.is_important or not rule.is_important) {
    own.outranks(rule) and not rule.outranks(own)
  }
}

// A declaration, as far as the cascade is concerned.
pub data Candidate { rank: Rank, longhands: List<Text> }

// Returns the longhands that each candidate wins.
pub fn winnings(candidates: [Candidate]) -> List<List<Text>> {
  claim result.size == candidates.size

  // A candidate wins just those of its longhands for which nothing beats it.
  claim every index, candidate in candidates {
    every longhand: Text {
      result[index].has(longhand)
        == (candidate.longhands.has(longhand) and every rival in candidates {
          not (rival.longhands.has(longhand) and beats(rival.rank, candidate.rank))
        })
    }
  }

  // No property that was declared is left without a winner.
  claim every candidate in candidates {
    every longhand in candidate.longhands {
      any index in 0..result.size { result[index].has(longhand) }
    }
  }

  best = best_ranks(candidates)
  won = candidates.map(candidate => {
    candidate.longhands.filter(longhand => best.get(longhand) == candidate.rank)
  })

  prove every longhand, _ in best {
    any index in 0..won.size { won[index].has(longhand) }
  }

  won
}

fn best_ranks(candidates: [Candidate]) -> Map<Text, Rank> {
  claim every candidate in candidates {
    every longhand in candidate.longhands {
      result.get(longhand) is some(top) and not beats(candidate.rank, top)
    }
  }

  claim every longhand, top in result {
    any candidate in candidates { candidate.rank == top and candidate.longhands.has(longhand) }
  }

  var best = Map<Text, Rank>()
  for candidate in candidates {
    for longhand in candidate.longhands {
      if best.get(longhand) is some(top) and top.outranks(candidate.rank) { continue }
      best[longhand] = candidate.rank
    }
  }

  best
}
