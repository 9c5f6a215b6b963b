// One swap, as its host or one of its cooks sees it.
import widgets/tabs
import ../../src/boxes
import ../../src/dishes { ListedDish }
import ../../src/swaps { Summary }
import ./dish_forms { EditDishDialog, LostEditNotice, UnsavedEdit }
import ./dish_list { DishList }
import ./host_desk { HostDesk }
import ./labels { Labels }
import ./late_allergens { AddAllergenDialog, AllergenWarning }
import ./layout { Shell }
import ./packing { SpareTable, YourBox }
import ./swap_header { SwapHeader }

// The screen opens at the first of these that it offers.
table Pane | label: Str {
  host     | "Host"
  box      | "Your box"
  spare    | "Spare table"
  dishes   | "Dishes"
  labels   | "Labels"
}

fn is_offered(pane: Pane, swap: Summary, is_cooking: Bool) -> Bool {
  match pane {
    :host => swap.is_host
    :box => is_cooking and swap.stage is :dealt
    :spare => swap.stage is :dealt
    :dishes => true
    :labels => is_cooking and swap.stage is not :open  // Until then, a dish's number can change.
  }
}

view SwapScreen(id: Text, edit show: Pane? = none) at "/swaps/{id}" in Shell {
  live swap = await Server.swaps.one(id)
  live listed = await Server.dishes.list(id)
  live outcome = await Server.boxes.outcome(id)
  live own_dish = @listed.first_where(dish => dish.is_mine)
  live is_cooking = @own_dish is not none
  live panes = Pane.all.filter(pane => is_offered(pane, @swap, @is_cooking))
  live selected = if @show is some(show) and @panes.has(show) { show } else { @panes[0] }
  var is_editing = false
  var is_adding = false

  // Their dish's card now tells them to mend their labels, but a deal may have moved them off it.
  fn finish_adding() {
    @is_adding = false
    if @selected is not :dishes { @show = :dishes }
  }

  <title>{@swap.details.title}</title>
  <main class="flow">
    for dish in @listed if not dish.late_allergens.is_empty() { <AllergenWarning dish={dish}/> }
    <SwapHeader swap={@swap} dealt_by={@outcome?.way}/>

    // The host's next step can change the pane at any moment, so these forms stay outside it.
    if @own_dish is some(dish) {
      <OwnDishForms
        swap={@swap}
        dish={dish}
        is_editing={edit @is_editing}
        is_adding={edit @is_adding}
        on.allergen_added={finish_adding()}
      />
    }
    <tabs.Tabs
      id="panes"
      class="screen-only"
      aria-label="Parts of this swap"
      hidden={@panes.size == 1}
      items={@panes}
      selected={@selected}
      on.select={@show = value}
    >
      view label(pane) {
        {pane.label}
        if pane is :dishes and @swap.needs_ticks {
          <span class="badge warning">"Needs your ticks"</span>
        }
      }
    </tabs.Tabs>
    <tabs.Panel id="panes" class="stack pane">
      match @selected {
        :host => <HostDesk swap={@swap} is_cooking={@is_cooking}/>
        :box => if @outcome?.packing_list is some(list) { <YourBox swap_id={id} list={list}/> }
        :spare => if @outcome is some(outcome) { <SpareTable piles={outcome.spare}/> }
        :dishes => <DishList
          swap={@swap}
          dishes={@listed}
          on.edit_dish={@is_editing = true}
          on.add_allergen={@is_adding = true}
        />
        :labels => if @own_dish is some(dish) { <Labels swap={@swap} dish={dish}/> }
      }
    </tabs.Panel>
  </main>
}

view OwnDishForms(
  swap: Summary,
  dish: ListedDish,
  edit is_editing: Bool,
  edit is_adding: Bool,
  on.allergen_added,
) {
  var unsaved: UnsavedEdit? = none

  if @is_editing and swap.stage is :open {
    <EditDishDialog
      swap_id={swap.id}
      batch={dish.batch}
      unsaved={edit @unsaved}
      on.saved={@is_editing = false}
      on.cancel={@is_editing = false}
    />
  } else if @is_editing and @unsaved is some(lost) {
    <LostEditNotice lost={lost} recipe={dish.batch.recipe} on.dismiss={@is_editing = false}/>
  }
  if @is_adding {
    <AddAllergenDialog
      swap_id={swap.id}
      recipe={dish.batch.recipe}
      on.added={on.allergen_added()}
      on.cancel={@is_adding = false}
    />
  }
}
