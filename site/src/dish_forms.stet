// The forms for a cook's own dish.
import editing { Draft }
import router
import widgets/dialog
import ../../share/food { Allergen, Batch, Diet }
import ../../src/dishes
import ../../src/invitations
import ./allergens { AllergenChoices, allergen_names }
import ./layout { Field }

pub view NewDishForm(code: Str) {
  var draft = Draft<Batch>.blank()

  <form
    class="card"
    edits={edit @draft}
    key={code}
    on.submit={
      id = await Server.invitations.accept(code, form)
      router.replace("/swaps/{id}?show=dishes")
    }
  >
    <h2>"What will you bring?"</h2>
    <BatchFields batch={edit @draft}/>
    <footer><button class="primary">"Add my dish"</button></footer>
  </form>
}

// The form while the list is open, and after that a notice of what it couldn't save.
pub view DishEditor(swap_id: Str, batch: Batch, is_list_open: Bool, on.close) {
  var draft = Draft.of(batch)
  live is_new_recipe = @draft.recipe.value() is some(recipe) and not recipe.is_same_as(batch.recipe)

  // The draft stops following the dish when its form goes, so it's compared with the dish as it
  // was.
  var last_shown = batch
  live is_unchanged = @draft.value() is some(entered) and is_same_batch(entered, @last_shown)

  task follow_dish {
    run while is_list_open
    restart on batch

    @last_shown = batch
  }

  if is_list_open {
    <dialog.AlertDialog aria-label="Your dish" class="roomy" on.close={on.close()}>
      <form
        edits={edit @draft}
        key={swap_id}
        on.submit={
          await Server.dishes.update(swap_id, form)
          on.close()
        }
      >
        <h2>"Your dish"</h2>
        <BatchFields batch={edit @draft}/>
        if @is_new_recipe {
          <p class="alert warning">"Anyone who has ticked your dish will have to tick it again."</p>
        }
        <footer>
          <button type="button" on.click={on.close()}>"Cancel"</button>
          <button class="primary">"Save"</button>
        </footer>
      </form>
    </dialog.AlertDialog>
  } else if not @is_unchanged {
    checked = @draft.recipe.allergens.value() else panic("any checked boxes make a list")
    <LostEdit
      unlisted={checked.filter(it => not batch.recipe.allergens.has(it))}
      on.dismiss={on.close()}
    />
  }
}

fn is_same_batch(a: Batch, b: Batch) -> Bool {
  a.recipe.is_same_as(b.recipe) and a == Batch { ..b, recipe: a.recipe }
}

// It takes the focus from the form, which also brings it into sight on a long list.
view LostEdit(unlisted: List<Allergen>, on.dismiss) {
  <div class="alert warning lost-edit screen-only" role="alert" tabindex="-1" autofocus>
    <div>
      <p><b>"Your edit wasn't saved, because the host has closed the list."</b></p>
      if not unlisted.is_empty() {
        <p>
          "You had checked {allergen_names(unlisted)}, which your dish doesn't list. To put that right, press “Add an allergen” on your dish, under Dishes."
        </p>
      }
    </div>
    <button aria-label="Dismiss the notice about your edit" on.click={on.dismiss()}>
      "Dismiss"
    </button>
  </div>
}

view BatchFields(edit batch: Draft<Batch>) {
  <Field label="Dish" placeholder="Sweet potato chili" value={edit @batch.recipe.name} required/>
  <div class="pair">
    <div>
      <label>
        "Portions"
        <input type="number" aria-label="Portions" value={edit @batch.portions} required/>
        <small>"You'll take home up to this many."</small>
      </label>
    </div>
    <div>
      <label>
        "Diet"
        <select value={edit @batch.recipe.diet} required>
          <option value="">"Choose…"</option>
          for diet in Diet.all { <option value={diet.name}>{diet.label}</option> }
        </select>
      </label>
    </div>
  </div>
  <label>"What's in it" <textarea value={edit @batch.recipe.ingredients}></textarea></label>
  <AllergenChoices offered={Allergen.all} chosen={edit @batch.recipe.allergens}/>
  <label>"How to reheat it" <textarea value={edit @batch.reheating}></textarea></label>
}
