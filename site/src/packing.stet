// A cook's packing list, and the spare table.
import icons { Icon }
import ../../share/food { box_size, is_short }
import ../../src/boxes { PackingList, Pile }
import ./allergens { allergen_line }
import ./dish_names { full_name }
import ./late_allergens { AddedLateNote }
import ./tub { Tub }

pub view YourBox(swap_id: Str, list: PackingList) {
  live total = list.portions.size

  <div class="heading">
    <hgroup>
      <h2>"Your packing list"</h2>
      <p class="box-summary">{describe(list)}</p>
      if list.traded.gained > 0 {
        <p class="traded">
          "Your box gained {list.traded.gained.with_noun("portion", "portions")} through trades."
        </p>
      }
      if list.traded.exchanged > 0 {
        <p class="traded">
          "You exchanged {list.traded.exchanged.with_noun("portion", "portions")} from the rounds to help others."
        </p>
      }
    </hgroup>
    if @total > 0 {
      <button class="screen-only" on.click={Window.print()}>
        <Icon name={icons.printer}/>"Print"
      </button>
    }
  </div>
  if @total > 0 {
    <div class="packing">
      <ul class="piles">
        for pile in list.piles key pile.dish.cook_id {
          <PileToPack swap_id={swap_id} pile={pile} is_saved={list.packed.has(pile.dish.cook_id)}/>
        }
      </ul>
      <BoxPicture list={list}/>
    </div>
  }
}

fn describe(list: PackingList) -> Text {
  portions = list.portions.size.with_noun("portion", "portions")
  dishes = list.piles.size.with_noun("dish", "dishes")
  figures: Text? = match (list.room, list.piles.is_empty()) {
    (none, false) => "You brought {list.brought}, and take home {portions} of {dishes}."
    (some(room), false) =>
      "You brought {list.brought}, and have room for {room}. You take home {portions} of {dishes}."
    (some(room), true) => "You brought {list.brought}, and have room for {room}."
    (none, true) => none
  }

  [figures, why_not_more(list)].filter_map(it => it).join(" ")
}

// Returns none for a box that has something in it, and is full.
fn why_not_more(list: PackingList) -> Text? {
  if list.brought == 0 {
    "The host counted no portions from you, so you have no box this time."
  } else if list.piles.is_empty() {
    "Your box is empty, since there was nothing to deal that you'd ticked."
  } else if is_short(list.portions.size, list.brought, list.room) {
    "The dishes that you ticked ran out."
  } else {
    none
  }
}

view PileToPack(swap_id: Str, pile: Pile, is_saved: Bool) {
  live cook_id = pile.dish.cook_id
  live is_packed = Server.boxes.set_packed.pending_for(@cook_id)?.is_packed else is_saved

  <li>
    <label class="card pile">
      <PileText pile={pile}/>
      <input
        type="checkbox"
        aria-label="Packed {full_name(pile.dish)}"
        checked={@is_packed}
        on.change={Server.boxes.set_packed(@cook_id, swap_id, pile.count, checked)}
      />
    </label>
  </li>
}

view PileText(pile: Pile) {
  live batch = pile.dish.batch

  <Tub number={pile.dish.number}/>
  <span class="pile-text typed">
    <b>"{pile.count} × {@batch.recipe.name}"</b>
    <small class="muted">"From {pile.dish.cook} · {allergen_line(@batch.recipe)}"</small>
    <AddedLateNote dish={pile.dish}/>
    if not @batch.reheating.is_blank() { <span class="reheating">{@batch.reheating}</span> }
  </span>
}

// A tub for each portion in the order that they were dealt, and a gap for each that couldn't be.
view BoxPicture(list: PackingList) {
  live packed =
    list.piles.filter(pile => list.packed.has(pile.dish.cook_id)).sum(pile => pile.count)

  <figure class="frosted box screen-only">
    <div class="tubs">
      for place, number in list.portions key place { <Tub number={number}/> }
      for _place in list.portions.size..box_size(list.brought, list.room) {
        <span class="gap"></span>
      }
    </div>
    <progress aria-label="Portions packed" max={list.portions.size} value={@packed}></progress>
    <figcaption>
      if @packed == list.portions.size {
        "All packed. Straight to the freezer!"
      } else {
        "{@packed} of {list.portions.size} packed"
      }
    </figcaption>
  </figure>
}

pub view SpareTable(piles: List<Pile>) {
  live total = piles.sum(pile => pile.count).with_noun("portion", "portions")

  if piles.is_empty() {
    <div class="empty">
      <Icon name={icons.party_popper}/>
      <h2>"Nothing is spare"</h2>
      <p>"Every portion found a box."</p>
    </div>
    return
  }
  <hgroup>
    <h2>"The spare table"</h2>
    <p>"{@total} couldn't be dealt. What becomes of spares is up to you all."</p>
  </hgroup>
  <ul class="tiles">
    for pile in piles key pile.dish.cook_id { <li class="card pile"><PileText pile={pile}/></li> }
  </ul>
}
