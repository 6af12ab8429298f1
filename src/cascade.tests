const weakest = Rank {
  is_important: false,
  is_inline: false,
  specificity: Specificity {},
  order: 0,
}

test "each step of the ladder outranks any amount of the ones below it" {
  many = Specificity { ids: 300, classes: 300, tags: 300 }
  ladder = [
    weakest,
    Rank { ..weakest, order: 300 },
    Rank { ..weakest, specificity: Specificity { tags: 300 } },
    Rank { ..weakest, specificity: Specificity { classes: 1 } },
    Rank { ..weakest, specificity: Specificity { classes: 300 } },
    Rank { ..weakest, specificity: Specificity { ids: 1 } },
    Rank { ..weakest, specificity: many },
    Rank { ..weakest, is_inline: true },
    Rank { ..weakest, is_important: true },
    Rank { ..weakest, is_important: true, specificity: many },
    Rank { ..weakest, is_important: true, is_inline: true },
  ]
  for a, first in ladder {
    for b, second in ladder { expect first.outranks(second) == (a > b) }
  }
}

test "a shorthand wins what's left to it" {
  expect winnings([
    Candidate { rank: Rank { ..weakest, order: 2 }, longhands: ["top"] },
    Candidate { rank: Rank { ..weakest, order: 1 }, longhands: ["top", "left"] },
    Candidate { rank: weakest, longhands: ["left"] },
  ]) == [["top"], ["left"], []]
}
