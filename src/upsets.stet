// Finds where inlining has changed which declaration wins. With only two levels of importance, a
// style on a tag can't both beat one important rule in the sheet and yield to another.
import ./cascade { Rank, beats }

// A declaration's rank before and after inlining, among those for one longhand of one element.
// `condition` is none if it always applies.
pub data Standing { before: Rank, after: Rank, condition: Text? }

// `holding` has the conditions that hold at some moment, such as a narrow screen and a hover.
spec fn applies(standing: Standing, holding: [Text?]) -> Bool {
  standing.condition is none or holding.has(standing.condition)
}

// At that moment `winner` used to win, but now `rival` beats it.
spec fn is_upset(all: [Standing], holding: [Text?], winner: Standing, rival: Standing) -> Bool {
  applies(winner, holding)
    and applies(rival, holding)
    and (every other in all {
      not (applies(other, holding) and beats(other.before, winner.before))
    })
    and beats(winner.before, rival.before)
    and beats(rival.after, winner.after)
}

// Returns whether each can now win where it used to lose.
pub fn wrong_winners(all: [Standing]) -> List<Bool> {
  claim result.size == all.size

  // No upset is missed, whichever conditions hold together.
  claim every index, rival in all {
    if not result[index] {
      every holding: List<Text?> {
        every winner in all { not is_upset(all, holding, winner, rival) }
      }
    }
  }

  // There's no false alarm, provided that the two conditions can hold with no others.
  claim every index, rival in all {
    if result[index] {
      any winner in all {
        is_upset(all, [winner.condition, rival.condition], winner, rival)
      }
    }
  }

  // Only the strongest under each condition could ever win.
  best = best_ranks(all)
  winners = all.filter(each => {
    not each.lost_to(best.get(none)) and not each.lost_to(best.get(each.condition))
  })

  all.map(rival => {
    alongside = best.get(rival.condition)
    winners.any(winner => {
      rival.after.outranks(winner.after)
        and winner.before.outranks(rival.before)
        and not winner.lost_to(alongside)
    })
  })
}

fn Standing.lost_to(self, rank: Rank?) -> Bool { rank is some(other) and other.outranks(@before) }

// Returns the highest rank that there was under each condition.
fn best_ranks(all: [Standing]) -> Map<Text?, Rank> {
  claim every each in all {
    result.get(each.condition) is some(top) and not beats(each.before, top)
  }

  claim every condition, top in result {
    any each in all { each.before == top and each.condition == condition }
  }

  var best = Map<Text?, Rank>()
  for each in all {
    if not each.lost_to(best.get(each.condition)) { best[each.condition] = each.before }
  }

  best
}
