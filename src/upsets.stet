// Finds where inlining has changed which declaration wins. With only two levels of importance, a
// style on a tag can't both beat one important rule in the sheet and yield to another.
import ./cascade { Rank, beats }

// A declaration's rank before and after inlining, among those for one longhand of one element.
// `condition` is none if it always applies.
pub data Standing { before: Rank, after: Rank, condition: Text? }

// `holding` has the conditions that hold at some moment, such as a narrow screen and a hover.
spec fn applies(standing: Standing, holding: [Text?]) -> Bool {
  standing.condition is none or holding.has(standing.condition)
}

// At that moment `winner` used to win, but now `rival` beats it.
spec fn is_upset(all: [Standing], holding: [Text?], winner: Standing, rival: Standing) -> Bool {
  applies(winner, holding)
    and applies(rival, holding)
    and (every other in all {
      not (applies(other, holding) and beats(other.before, winner.before))
    })
    and beats(winner.before, rival.before)
    and beats(rival.after, winner.after)
}

pub fn can_wrongly_win(rival: Standing, all: [Standing]) -> Bool {
  // No upset is missed, whichever conditions hold together.
  claim if not result {
    every holding: List<Text?> {
      every winner in all { not is_upset(all, holding, winner, rival) }
    }
  }

  // There's no false alarm, provided that the two conditions can hold with no others.
  claim if result {
    any winner in all {
      is_upset(all, [winner.condition, rival.condition], winner, rival)
    }
  }

  all.any(winner => {
    rival.after.outranks(winner.after)
      and winner.before.outranks(rival.before)
      and not all.any(other => {
        comes_along(other, winner, rival) and other.before.outranks(winner.before)
      })
  })
}

// Whether `other` is sure to apply when both `first` and `second` do.
fn comes_along(other: Standing, first: Standing, second: Standing) -> Bool {
  other.condition is none
    or other.condition == first.condition
    or other.condition == second.condition
}
