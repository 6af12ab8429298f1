// Keeps the rules that stay in the sheet in their old order with the styles that move onto tags.
//
// A style on a tag beats any ordinary rule, so inlining `a` would silence `a:hover`. The only
// remedy is `!important`. A staying declaration gains it if it has to beat something on a tag. A
// declaration on a tag has it if it has to beat an important one, and loses it if it has to yield.
import ./cascade { Rank, beats }
import ./declarations { is_marked }
import ./overlaps
import ./selectors { Specificity }
import ./styles { Ranked }
import ./upsets { Standing }

// A declaration that's on an element, or that stays in the sheet and may apply to it. `condition`
// is none for the first kind. Two with the same condition always apply together. `longhands` has
// all that it can override. One that's held back mustn't gain `!important` on the tag.
pub data Contender {
  ranked: Ranked,
  longhands: List<Text>,
  condition: Text?,
  is_held_back: Bool = false,
}

// An element's contenders, with the weakest first.
pub type Contest { pub readonly contenders: List<Contender> }
  claim every later in 0..@contenders.size {
    every earlier in 0..later {
      not beats(@contenders[earlier].ranked.rank, @contenders[later].ranked.rank)
    }
  }
  claim every each in @contenders {
    every longhand: Text {
      if styles.sets(each.ranked.entry, longhand) { each.longhands.has(longhand) }
    }
  }

pub spec fn Contest.on_tag(self) -> [Ranked] {
  @contenders.filter(each => each.condition is none).map(each => each.ranked)
}

// The offsets of the staying declarations that gain `!important`.
pub type Promotions = Set<Int>

// The offsets of the declarations that lose `!important` where they stay just for Outlook's tags.
pub type Demotions = Set<Int>

// `held_back` has the properties for which the tag mustn't gain `!important`.
pub fn Contest.new(on_tag: [Ranked], staying: [(Ranked, Text)], held_back: Set<Text>) -> Contest {
  claim every ranked: Ranked { result.on_tag().has(ranked) == on_tag.has(ranked) }
  claim styles.is_weakest_first(result.on_tag())

  rivals = on_tag.filter_map(ranked => ranked.entry.property())
    + staying.filter_map(((ranked, _)) => ranked.entry.property())

  var contenders = staying.map(((ranked, condition)) => contender(ranked, condition, rivals))
  contenders.append(on_tag.map(ranked => {
    Contender { ..contender(ranked, none, rivals), is_held_back: is_held_back(ranked, held_back) }
  }))

  contenders.sort_by(each => each.ranked.rank.key())
  Contest { contenders }
}

fn contender(ranked: Ranked, condition: Str?, rivals: [Str]) -> Contender {
  property = ranked.entry.property() else return Contender { ranked, longhands: [], condition }
  Contender { ranked, longhands: overlaps.overridden_by(property, rivals), condition }
}

fn is_held_back(ranked: Ranked, held_back: Set<Text>) -> Bool {
  property = ranked.entry.property() else return false
  not ranked.rank.is_important and held_back.any(other => overlaps.overlap(property, other))
}

fn Contender.is_on_tag(self) -> Bool { @condition is none }

fn Contender.sets_any(self, longhands: Set<Text>) -> Bool {
  @longhands.any(each => longhands.has(each))
}

fn Contender.is_important_in_sheet(self, promotions: Promotions) -> Bool {
  not @is_on_tag() and (@ranked.rank.is_important or promotions.has(@ranked.rank.order))
}

// A promotion for the sake of one element can call for more on another, so this repeats until no
// more are needed.
pub fn choose_promotions(contests: [Contest]) -> Promotions {
  var promotions = Promotions()
  loop {
    count = promotions.size
    for contest in contests { contest.promote(edit promotions) }
    if promotions.size == count { return promotions }
  }
}

fn Contest.promote(self, edit promotions: Promotions) {
  var out_of_reach = Set<Text>()  // What an ordinary rule could no longer override.
  for each in @contenders {
    rank = each.ranked.rank
    if not each.is_on_tag() and not rank.is_important and each.sets_any(out_of_reach) {
      promotions.add(rank.order)
    }

    if each.is_on_tag() or each.is_important_in_sheet(promotions) {
      out_of_reach.extend(each.longhands)
    }
  }
}

// A declaration that's inlined and also stays is `echo` in the sheet. Returns whether it would
// overrule a stronger one in this style, as it can if that has lost `!important` to yield.
pub fn would_overrule(echo: Ranked, style: [Ranked]) -> Bool {
  echo.rank.is_important and style.any(given => {
    given.entry is :understood(stronger)
      and not stronger.is_important
      and given.rank.outranks(echo.rank)
      and echo.entry is :understood(weaker)
      and weaker.at != stronger.at
      and overlaps.overlap(weaker.property, stronger.property)
  })
}

// Whether both are on the tag, and can override the same longhand.
spec fn overlap_on_tag(a: Contender, b: Contender) -> Bool {
  a.condition is none
    and b.condition is none
    and any longhand in a.longhands { b.longhands.has(longhand) }
}

// Nothing in a sheet beats an important style on a tag. So one that has to yield to the sheet can't
// be important, and nor can one that has to yield to that one.
fn Contest.yielders(self) -> List<Bool> {
  claim result.size == @contenders.size
  claim every later in 0..result.size {
    every earlier in 0..later {
      if result[later] and overlap_on_tag(@contenders[earlier], @contenders[later]) {
        result[earlier]
      }
    }
  }

  var must_yield = List.filled(@contenders.size, false), contested = Set<Text>()
  for index, each in reverse @contenders {
    invariant every later in index..must_yield.size {
      if must_yield[later] {
        every longhand in @contenders[later].longhands { contested.has(longhand) }
      }
    }

    invariant every later in index..must_yield.size {
      every earlier in index..later {
        if must_yield[later] and overlap_on_tag(@contenders[earlier], @contenders[later]) {
          must_yield[earlier]
        }
      }
    }

    must_yield[index] = each.is_held_back or each.sets_any(contested)
    if not each.is_on_tag() or must_yield[index] { contested.extend(each.longhands) }
  }

  must_yield
}

// Returns whether each contender is important in the output.
fn Contest.marks(self, promotions: Promotions) -> List<Bool> {
  claim result.size == @contenders.size
  claim every later in 0..result.size {
    every earlier in 0..later {
      if result[earlier] and overlap_on_tag(@contenders[earlier], @contenders[later]) {
        result[later]
      }
    }
  }

  must_yield = @yielders()
  var marks = List<Bool>(), marked = Set<Text>()
  for index, each in @contenders {
    invariant every earlier in 0..index {
      not (marks[earlier] and must_yield[earlier] and @contenders[earlier].condition is none)
    }

    invariant every earlier in 0..index {
      if marks[earlier] {
        every longhand in @contenders[earlier].longhands { marked.has(longhand) }
      }
    }

    is_important = if each.is_on_tag() {
      not must_yield[index] and (each.ranked.rank.is_important or each.sets_any(marked))
    } else {
      each.is_important_in_sheet(promotions)
    }

    if is_important { marked.extend(each.longhands) }
    marks.push(is_important)
  }

  marks
}

// Returns what's written on the element's tag.
pub fn Contest.style(self, promotions: Promotions) -> List<Ranked> {
  claim styles.are_copies(result, @on_tag())
  claim styles.is_weakest_first(result)
  claim styles.last_one_counts(result)

  marks = @marks(promotions)
  var style = List<Ranked>()
  spec var origins: [Int] = []  // Which contender each declaration is.
  for index, each in @contenders {
    invariant origins.size == style.size
    invariant every at, origin in origins {
      0 <= origin < index
        and @contenders[origin].condition is none
        and styles.is_copy_of(style[at], @contenders[origin].ranked)
        and is_marked(style[at].entry) == (marks[origin] and style[at].entry is :understood(_))
    }

    // The style keeps the contest's order.
    invariant every later in 0..origins.size {
      every earlier in 0..later { origins[earlier] < origins[later] }
    }

    if each.is_on_tag() {
      spec origins = origins + [index]
      style.push(Ranked { ..each.ranked, entry: each.ranked.entry.with_importance(marks[index]) })
    }
  }

  style
}

// Returns the declarations that can now win on this element where they used to lose.
pub fn Contest.upsets(self, promotions: Promotions) -> List<Ranked> {
  if @contenders.all(each => each.is_on_tag()) { return [] }

  var by_longhand = Map<Text, List<Size>>()
  for index, each in @contenders {
    for longhand in each.longhands { by_longhand.get_or_insert(longhand, []).push(index) }
  }

  marks = @marks(promotions)
  var found = Set<Size>()
  for _, positions in by_longhand {
    standings = positions.map(index => @contenders[index].standing(marks[index], index))
    for at, can_win in upsets.wrong_winners(standings) {
      if can_win { found.add(positions[at]) }
    }
  }

  found.map(index => @contenders[index].ranked)
}

// `position` is the contender's place in its contest, which is also its order on the tag.
fn Contender.standing(self, is_important: Bool, position: Size) -> Standing {
  after = if @is_on_tag() {
    Rank { is_important, is_inline: true, specificity: Specificity {}, order: position }
  } else {
    Rank { ..@ranked.rank, is_important }
  }

  Standing { before: @ranked.rank, after, condition: @condition }
}
