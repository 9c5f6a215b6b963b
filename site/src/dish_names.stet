// Telling one dish from another in words.
import ../../src/dishes { ListedDish }

// Dishes can share a name, and so can their cooks, but each has its own number.
pub fn full_name(dish: ListedDish) -> Text {
  "{dish.batch.recipe.name} from {dish.cook} (dish {dish.number})"
}
