// What `outcome` has to send, and the proof that no portion is lost on its way to people.
part of boxes

spec fn portions_in(piles: [Pile], dish: Int) -> Int {
  piles.sum(pile => if pile.dish.number == dish + 1 { pile.count } else { 0 })
}

// No pile is empty, and each has the cook and the recipe that go with its number.
spec fn are_labeled_right(piles: [Pile], swap: Swap) -> Bool {
  every pile in piles {
    pile.count > 0
      and 1 <= pile.dish.number <= swap.cooks.size
      and pile.dish.cook_id == swap.cooks[pile.dish.number - 1].id
      and pile.dish.batch == swap.cooks[pile.dish.number - 1].batch
      and pile.dish.late_allergens == swap.cooks[pile.dish.number - 1].late_allergens
  }
}

spec fn are_named_right(piles: [Pile], db: State) -> Bool {
  every pile in piles { pile.dish.cook == account.name_of(db, pile.dish.cook_id) }
}

spec fn lists_the_box(list: PackingList, swap: Swap, box: [Int]) -> Bool {
  are_labeled_right(list.piles, swap)
    and list.portions == box.map(dish => dish + 1)
    and every dish in 0..swap.cooks.size {
      portions_in(list.piles, dish) == box.count(it => it == dish)
    }
}

spec fn is_outcome_for(user_id: Str, swap: Swap, dealt: Deal, sent: Outcome) -> Bool {
  has_their_box = match (swap.seat_of(user_id), sent.packing_list) {
    (some(seat), some(list)) => dealt.boxes.get(seat) is some(box)
      and lists_the_box(list, swap, box)
      and list.traded == (dealt.traded.get(seat) else Traded {})
      and list.brought == swap.brought_by(swap.cooks[seat])
      and list.room == swap.cooks[seat].room
    (none, none) => true
    else => false
  }

  has_their_box
    and sent.way == swap.way
    and are_labeled_right(sent.spare, swap)
    and every dish, left in dealt.spare { portions_in(sent.spare, dish) == left }
}

spec fn portions_taken_home(sent: Outcome, dish: Int) -> Int {
  if sent.packing_list is some(list) { portions_in(list.piles, dish) } else { 0 }
}

// Between them, the packing lists that `outcome` sends the cooks and the spare table that it sends
// any one person have every portion that arrived, and no more.
pub proof fn every_portion_is_sent_once(
  swap: Swap,
  dealt: Deal,
  to_cooks: [Outcome],
  viewer_id: Str,
  to_viewer: Outcome,
) {
  require swap.stage == :dealt(dealt)
  require swap_rules.has_one_dish_each(swap) and swap_rules.is_dealt_fairly(swap)
  require to_cooks.size == swap.cooks.size
  require every seat, cook in swap.cooks { is_outcome_for(cook.id, swap, dealt, to_cooks[seat]) }
  require is_outcome_for(viewer_id, swap, dealt, to_viewer)
  claim every dish, cook in swap.cooks {
    to_cooks.sum(sent => portions_taken_home(sent, dish)) + portions_in(to_viewer.spare, dish)
      == (swap.counts.get(cook.id) else cook.batch.portions)
  }

  prove every seat, cook in swap.cooks { swap.seat_of(cook.id) == seat }
  prove dealt.boxes.size == to_cooks.size and dealt.spare.size == to_cooks.size
  prove every dish in 0..swap.cooks.size {
    to_cooks.sum(sent => portions_taken_home(sent, dish))
      == dealt.boxes.sum(box => i128(box.count(it => it == dish)))
  } by {
    totals_agree(to_cooks, dealt.boxes, dish)
  }
}

proof fn totals_agree(to_cooks: [Outcome], boxes: [List<Int>], dish: Int) {
  require to_cooks.size == boxes.size
  require every seat, sent in to_cooks {
    portions_taken_home(sent, dish) == boxes[seat].count(it => it == dish)
  }

  claim to_cooks.sum(sent => portions_taken_home(sent, dish))
    == boxes.sum(box => i128(box.count(it => it == dish)))

  if boxes.size > 0 {
    totals_agree(to_cooks[..boxes.size - 1], boxes[..boxes.size - 1], dish)
  }
}
