// A swap's link, and joining by it. A host who wants to cook joins in the same way.
import calls
import server/backend { Tx, User }
import ../share/food { Batch }
import ./access
import ./account
import ./model { Details, Cook, Swap, max_cooks }
import ./state { State }

pub data Invitation {
  details: Details,
  host: Text,
  dish_names: List<Text>,
  swap_id: Text?,  // only for someone who's in the swap already
  refusal: Text?,  // why they can't add a dish
}

export query code(user: User, db: State, id: Text) -> Text {
  access.as_host(db, user, id).invite_code
}

export mutation renew(user: User, edit db: State, edit tx: Tx, id: Text) {
  var swap = access.as_host(db, user, id)
  swap.invite_code = tx.new_id()
  db.save_swap(id, swap)
}

export query preview(user: User, db: State, code: Text) -> Invitation {
  claim if succeeds {
    any swap_id: Text {
      db.saved_swap(swap_id) is some(saved)
        and saved.invite_code == code
        and (saved.stage is :open or access.takes_part(user.id, saved))
        and result.details == saved.details
    }
  }

  (id, swap) = access.by_invitation(db, user, code)
  Invitation {
    details: swap.details,
    host: account.name_of(db, swap.host_id),
    dish_names: swap.cooks.map(cook => Text(cook.batch.recipe.name)),
    swap_id: if access.is_member(user, swap) { id } else { none },
    refusal: reason_to_refuse(swap, user.id),
  }
}

// Returns the swap's id.
export mutation accept(user: User, edit db: State, edit tx: Tx, code: Text, batch: Batch) -> Text {
  // The rule goes by the code that's saved, and this goes by the one that was sent.
  claim if succeeds { (old db).saved_swap(result)?.invite_code == code }

  var (id, swap) = access.by_invitation(db, user, code)
  if reason_to_refuse(swap, user.id) is some(reason) { fail calls.invalid(reason) }
  prove identical(db.saved_swap(id), some(swap)) and swap.stage is :open
  swap.cooks.push(Cook { id: user.id, version: tx.new_id(), batch, joined_with: code })
  db.save_swap(id, swap)
  id
}

fn reason_to_refuse(swap: Swap, cook_id: Str) -> Text? {
  claim (result is none)
    == (swap.stage is :open and swap.cooks.size < max_cooks and not swap.has_cook(cook_id))

  if swap.has_cook(cook_id) { return "You're already cooking for this swap." }
  if swap.stage is not :open { return access.too_late }
  if swap.cooks.size >= max_cooks { return "This swap is full, with {max_cooks} cooks." }
  none
}
