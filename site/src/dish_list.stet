// Everyone's dishes.
import icons { Icon }
import router
import widgets/dialog
import ../../share/food { box_size }
import ../../src/dishes { ListedDish }
import ../../src/swaps { Summary }
import ./allergens { allergen_line }
import ./late_allergens { AddedLateNote, RelabelReminder, unlisted }
import ./ticking { RoomForm, TickBox, TickSummary }
import ./tub { Tub }

pub view DishList(swap: Summary, dishes: List<ListedDish>, on.edit_dish, on.add_allergen) {
  live own = dishes.first_where(dish => dish.is_mine)

  if swap.stage is not :open {
    <hgroup>
      <h2>"The list is closed"</h2>
      <p>
        "Dishes and ticks can't change now, except that a cook can add an allergen to their own dish."
        if swap.stage is :closed {
          " On the day, the host counts what arrives and deals the boxes."
        }
      </p>
      if @own?.my_room is some(room) { <p>"You said that you have room for {room}."</p> }
    </hgroup>
  } else if @own is some(own) {
    <TickSummary dishes={dishes} box_size={box_size(own.brought, own.my_room)}/>
    <RoomForm swap_id={swap.id} room={own.my_room}/>
  }
  if dishes.is_empty() {
    <div class="empty">
      <Icon name={icons.cooking_pot}/>
      <p>"There are no dishes yet. They'll appear here as cooks join."</p>
    </div>
  }
  <ul class="tiles">
    for dish in dishes {
      <DishCard dish={dish}>
        if dish.is_mine {
          if swap.stage is :open {
            <OwnDishButtons swap={swap} on.edit_dish={on.edit_dish()}/>
          } else {
            <RelabelReminder dish={dish}/>
            if not unlisted(dish.batch.recipe).is_empty() {
              <div class="row screen-only">
                <button on.click={on.add_allergen()}>
                  <Icon name={icons.plus}/>"Add an allergen"
                </button>
              </div>
            }
          }
        } else if @own is not none {
          <TickBox swap={swap} dish={dish}/>
        }
      </DishCard>
    }
  </ul>
}

view DishCard(dish: ListedDish, children: view()) {
  live recipe = dish.batch.recipe

  <li class="card dish" class.mine={dish.is_mine}>
    <div class="dish-name">
      <Tub number={dish.number}/>
      <div>
        <h3>{@recipe.name}</h3>
        <p class="muted byline">
          "{dish.brought.with_noun("portion", "portions")} from {if dish.is_mine { "you" } else { dish.cook }}"
        </p>
      </div>
    </div>
    if not @recipe.ingredients.is_blank() { <p class="typed">{@recipe.ingredients}</p> }
    <p class="contents">
      <span class="badge" class.success={@recipe.diet is :vegetarian | :vegan}>
        {@recipe.diet.label}
      </span>
      <span class={if @recipe.allergens.is_empty() { "muted" } else { "warning" }}>
        {allergen_line(@recipe)}
      </span>
    </p>
    <AddedLateNote dish={dish}/>
    children()
  </li>
}

view OwnDishButtons(swap: Summary, on.edit_dish) {
  <div class="row">
    <button on.click={on.edit_dish()}><Icon name={icons.pencil}/>"Edit your dish"</button>
    <button class="ghost" on.click={await withdraw(swap)}>"Withdraw"</button>
  </div>
}

fn withdraw(swap: Summary) {
  is_sure = await dialog.confirm(
    "Withdraw your dish?",
    detail: "Your dish and your ticks will come off the list, and you won't get a box.",
    accept: "Withdraw my dish",
    is_destructive: true,
  )

  if not is_sure { return }
  await Server.dishes.withdraw(swap.id)
  if not swap.is_host { router.replace("/") }
}
