// Ticking the dishes that a household would eat, and saying how many portions it has room for.
import editing { Draft }
import ../../share/food { Room }
import ../../src/dishes { ListedDish }
import ../../src/swaps { Summary }
import ./dish_names { full_name }

pub view TickSummary(dishes: List<ListedDish>, box_size: Int) {
  live ticked = dishes.filter(dish => dish.my_tick is :ticked)
  live on_offer = @ticked.sum(dish => Int(dish.batch.portions))

  <hgroup>
    <h2>"What would your household eat?"</h2>
    <p class="tick-summary">
      if dishes.size == 1 {
        "You're the first cook. Come back to tick the others' dishes once they've joined."
      } else {
        "You've ticked {@ticked.size} of {(dishes.size - 1).with_noun("dish", "dishes")}. "
        if @ticked.is_empty() {
          <b class="warning">"Without a tick, your box will be empty."</b>
        } else if @on_offer < box_size {
          <b class="warning">
            "That's only {@on_offer.with_noun("portion", "portions")}, and your box holds {box_size}."
          </b>
        } else {
          "Your ticks aren't shown to the other cooks, but the host can work them out."
        }
      }
    </p>
  </hgroup>
}

pub view RoomForm(swap_id: Str, room: Room?) {
  var draft = Draft.of(room)

  // Text that isn't a number has no value either, so only a blank field stands for none.
  live is_saved = if room is none { @draft.text().is_blank() } else { @draft.value() == room }

  <form
    class="room"
    edits={edit @draft}
    key={swap_id}
    on.submit={await Server.dishes.set_room(swap_id, form)}
  >
    <label for="room">"We have room for"</label>
    <input
      id="room"
      inputmode="numeric"
      aria-describedby="unsaved about-room"
      value={edit @draft}
      on.blur={
        // If they've put back the saved number, the reset clears the refusal of another.
        if @is_saved { form.reset() } else { form.submit() }
      }
    />
    <span>
      {if @draft.text() == "1" { "portion" } else { "portions" }}
    </span>
    <button aria-label="Save what we have room for">"Save"</button>
    <b id="unsaved" class="warning unsaved">
      if not @is_saved { "Not saved" }
    </b>
    <small id="about-room" class="muted" role="status">
      if room is some(most) {
        "You'll take home up to {most}, and your whole batch is still dealt out. Clear this if you have room for as many as you bring."
      } else {
        "Optional. If your freezer is small, take home fewer portions than you bring. Only you and the host see this number."
      }
    </small>
  </form>
}

pub view TickBox(swap: Summary, dish: ListedDish) {
  // A tick shows at once, and goes back if the server refuses it.
  live is_ticked =
    Server.dishes.set_tick.pending_for(dish.version)?.is_ticked else (dish.my_tick is :ticked)

  if dish.my_tick is :lapsed and swap.stage is :open {
    <p class="lapsed">
      <b class="warning">"This has changed since you ticked it, so it's no longer ticked."</b>
      " "
      <button
        class="link"
        aria-label="Leave {full_name(dish)} unticked"
        on.click={await Server.dishes.set_tick(dish.version, swap.id, false)}
      >
        "Leave it unticked"
      </button>
    </p>
  }
  <label class="tick">
    <input
      type="checkbox"
      aria-label="We'd eat {full_name(dish)}"
      checked={@is_ticked}
      disabled={swap.stage is not :open}
      on.change={Server.dishes.set_tick(dish.version, swap.id, checked)}
    />
    "We'd eat this"
  </label>
}
