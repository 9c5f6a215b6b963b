// How a cook describes what they'll bring. A form shows the message that follows each `where`.

pub const max_portions = 99

pub type DishName = Text
  where not it.is_blank() and it.char_count() <= 60, "Name your dish, in up to 60 characters."

pub type Note = Text where it.char_count() <= 400, "Keep this to 400 characters."
pub type Portions = Int where 1 <= it <= max_portions, "Bring from 1 to 99 portions."

// How many portions a cook has room for in their freezer.
pub type Room = Int
  where 1 <= it <= max_portions, "Enter a whole number, from 1 up to the portions that you bring."

pub table Diet | label: Str {
  meat         | "Meat"
  fish         | "Fish"
  vegetarian   | "Vegetarian"
  vegan        | "Vegan"
}

pub table Allergen | label: Str {
  gluten           | "gluten"
  dairy            | "dairy"
  eggs             | "eggs"
  peanuts          | "peanuts"
  tree_nuts        | "tree nuts"
  soy              | "soy"
  sesame           | "sesame"
  fish             | "fish"
  shellfish        | "shellfish"
  celery           | "celery"
  lupin            | "lupin"
  mustard          | "mustard"
  sulfites         | "sulfites"
}

// All that a household goes by when it ticks a dish.
pub data Recipe {
  name: DishName,
  diet: Diet,
  ingredients: Note = "",
  allergens: List<Allergen> = [],
} where allergens.size <= Allergen.all.size

// The order in which the allergens were checked makes no difference.
pub fn Recipe.is_same_as(self, other: Recipe) -> Bool {
  // An edit and the rule that judges it both call this, so only this claim would notice a slip.
  claim result
    == (@name == other.name
      and @diet == other.diet
      and @ingredients == other.ingredients
      and every allergen: Allergen { @allergens.has(allergen) == other.allergens.has(allergen) })

  self == Recipe { ..other, allergens: @allergens }
    and @allergens.all(allergen => other.allergens.has(allergen))
    and other.allergens.all(allergen => @allergens.has(allergen))
}

pub data Batch { recipe: Recipe, portions: Portions, reheating: Note = "" }

// How many portions fill a cook's box. The host may count fewer than they have room for, and nobody
// takes home more than they brought.
pub fn box_size(brought: Int, room: Room?) -> Int {
  // The deal, its rules and the page all call this, so only this claim would notice a slip.
  claim result == if room is some(most) and most < brought { Int(most) } else { brought }

  min(brought, room else return brought)
}

pub fn is_short(in_box: Int, brought: Int, room: Room?) -> Bool { in_box < box_size(brought, room) }
