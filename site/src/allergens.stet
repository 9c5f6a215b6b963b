// How every screen writes a dish's allergens, and how every form asks for them.
import editing { Draft }
import locale
import ../../share/food { Allergen, Recipe }

pub fn allergen_line(recipe: Recipe) -> Text {
  if recipe.allergens.is_empty() { return "No allergens listed" }
  "Contains {allergen_names(recipe.allergens)}"
}

pub fn allergen_names(allergens: [Allergen]) -> Text {
  locale.list(Allergen.all.filter(it => allergens.has(it)).map(it => Text(it.label)))
}

pub view AllergenChoices(offered: List<Allergen>, edit chosen: Draft<List<Allergen>>) {
  <fieldset>
    <legend>"Allergens"</legend>
    <div class="allergens">
      for allergen in offered {
        <label>
          <input type="checkbox" value={allergen.name} checked={edit @chosen}/>
          {allergen.label}
        </label>
      }
    </div>
    <small class="muted">"If your dish has any other allergen, tell the group."</small>
  </fieldset>
}
