// The forms for a cook's own dish.
import editing { Draft }
import router
import widgets/dialog
import ../../share/food { Allergen, Batch, Diet, Recipe }
import ../../src/dishes
import ../../src/invitations
import ./allergens { AllergenChoices, allergen_names }
import ./layout { Field }

pub view NewDishForm(code: Str) {
  var draft = Draft<Batch>.blank()

  <form
    class="card"
    edits={edit @draft}
    key={code}
    on.submit={
      id = await Server.invitations.accept(code, form)
      router.replace("/swaps/{id}?show=dishes")
    }
  >
    <h2>"What will you bring?"</h2>
    <BatchFields batch={edit @draft}/>
    <footer><button class="primary">"Add my dish"</button></footer>
  </form>
}

// What's worth keeping of a form that has been changed, in case closing cuts it off.
pub data UnsavedEdit { checked: List<Allergen> }

// This is for an open list. It keeps `unsaved` up to date, which is none while nothing is changed.
pub view EditDishDialog(
  swap_id: Str,
  batch: Batch,
  edit unsaved: UnsavedEdit?,
  on.saved,
  on.cancel,
) {
  var draft = Draft.of(batch)
  live is_new_recipe = @draft.recipe.value() is some(recipe) and not recipe.is_same_as(batch.recipe)

  task note_changes {
    restart on @draft, batch

    is_unchanged = @draft.value() is some(entered) and is_same_batch(entered, batch)
    checked = @draft.recipe.allergens.value() else panic("any checked boxes make a list")
    @unsaved = if is_unchanged { none } else { UnsavedEdit { checked } }
  }

  <dialog.AlertDialog aria-label="Your dish" class="roomy" on.close={on.cancel()}>
    <form
      edits={edit @draft}
      key={swap_id}
      on.submit={
        await Server.dishes.update(swap_id, form)
        on.saved()  // This isn't awaited, or a late answer would close their next edit.
      }
    >
      <h2>"Your dish"</h2>
      <BatchFields batch={edit @draft}/>
      if @is_new_recipe {
        <p class="alert warning">"Anyone who has ticked your dish will have to tick it again."</p>
      }
      <footer>
        <button type="button" on.click={on.cancel()}>"Cancel"</button>
        <button class="primary">"Save"</button>
      </footer>
    </form>
  </dialog.AlertDialog>
}

fn is_same_batch(a: Batch, b: Batch) -> Bool {
  a.recipe.is_same_as(b.recipe) and a == Batch { ..b, recipe: a.recipe }
}

// It takes the focus from the form, which also brings it into sight on a long list.
pub view LostEditNotice(lost: UnsavedEdit, recipe: Recipe, on.dismiss) {
  live unlisted = lost.checked.filter(it => not recipe.allergens.has(it))

  <div class="alert warning lost-edit screen-only" role="alert" tabindex="-1" autofocus>
    <div>
      <p><b>"Your edit wasn't saved, because the host has closed the list."</b></p>
      if not @unlisted.is_empty() {
        <p>
          "You had checked {allergen_names(@unlisted)}, which your dish doesn't list. To put that right, press “Add an allergen” on your dish, under Dishes."
        </p>
      }
    </div>
    <button aria-label="Dismiss the notice about your edit" on.click={on.dismiss()}>
      "Dismiss"
    </button>
  </div>
}

view BatchFields(edit batch: Draft<Batch>) {
  <Field label="Dish" placeholder="Sweet potato chili" value={edit @batch.recipe.name} required/>
  <div class="pair">
    <div>
      <label>
        "Portions"
        <input type="number" aria-label="Portions" value={edit @batch.portions} required/>
        <small>"You'll take home up to this many."</small>
      </label>
    </div>
    <div>
      <label>
        "Diet"
        <select value={edit @batch.recipe.diet} required>
          <option value="">"Choose…"</option>
          for diet in Diet.all { <option value={diet.name}>{diet.label}</option> }
        </select>
      </label>
    </div>
  </div>
  <label>"What's in it" <textarea value={edit @batch.recipe.ingredients}></textarea></label>
  <AllergenChoices offered={Allergen.all} chosen={edit @batch.recipe.allergens}/>
  <label>"How to reheat it" <textarea value={edit @batch.reheating}></textarea></label>
}
