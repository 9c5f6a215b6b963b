// Allergens that a cook finds after the list has closed.
import editing { Draft }
import icons { Icon }
import widgets/dialog
import ../../share/food { Allergen, Recipe }
import ../../src/dishes { ListedDish }
import ./allergens { AllergenChoices, allergen_names }
import ./dish_names { full_name }

// Goes at the top of the swap, for everyone in it.
pub view AllergenWarning(dish: ListedDish) {
  <p class="alert danger allergen-warning" role="alert">
    <Icon name={icons.triangle_alert}/>
    <span>
      <b>"Allergen added after closing: "</b>
      "{full_name(dish)} contains {allergen_names(dish.late_allergens)}."
    </span>
  </p>
}

// Goes below a dish's allergens, which include these.
pub view AddedLateNote(dish: ListedDish) {
  if not dish.late_allergens.is_empty() {
    <strong class="late danger">
      "Added after closing: {allergen_names(dish.late_allergens)}"
    </strong>
  }
}

// Goes on the cook's own card.
pub view RelabelReminder(dish: ListedDish) {
  if not dish.late_allergens.is_empty() {
    <p class="alert warning reminder screen-only" role="alert">
      "Print your labels again, or write “{allergen_names(dish.late_allergens)}” on the lids. Tell the group too, since the app sends no mail about this."
    </p>
  }
}

// The allergens that a cook could still add.
pub fn unlisted(recipe: Recipe) -> List<Allergen> {
  Allergen.all.filter(it => not recipe.allergens.has(it))
}

pub view AddAllergenDialog(swap_id: Str, recipe: Recipe, on.added, on.cancel) {
  var draft = Draft<List<Allergen>>.blank()

  fn add(allergens: List<Allergen>) {
    is_sure = await dialog.confirm(
      "Add {allergen_names(allergens)} to {recipe.name}?",
      detail: "You can't take an allergen off again, even if you add it by mistake.",
      accept: "Add for good",
      is_destructive: true,
    )

    if not is_sure { return }
    await Server.dishes.add_allergens(swap_id, allergens)
    await on.added()
  }

  <dialog.AlertDialog aria-label="Add to your allergens" on.close={on.cancel()}>
    <form edits={edit @draft} key={swap_id} on.submit={await add(form)}>
      <h2>"What else is in your dish?"</h2>
      <AllergenChoices offered={unlisted(recipe)} chosen={edit @draft}/>
      <footer>
        <button type="button" on.click={on.cancel()}>"Cancel"</button>
        <button class="primary" disabled={@draft.is_empty()}>"Add"</button>
      </footer>
    </form>
  </dialog.AlertDialog>
}
