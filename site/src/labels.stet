// A sheet of labels, for a cook to print and tape to their portions.
import icons { Icon }
import locale
import ../../src/dishes { ListedDish }
import ../../src/swaps { Summary }
import ./allergens { allergen_line }
import ./tub { Tub }

pub view Labels(swap: Summary, dish: ListedDish) {
  <div class="heading screen-only">
    <hgroup>
      <h2>"Labels for your batch"</h2>
      <p>
        "Tape one to each portion. If you have no printer, write a big {dish.number} on each lid, which is your dish's number on the packing lists."
      </p>
    </hgroup>
    <button class="primary" disabled={dish.brought == 0} on.click={Window.print()}>
      <Icon name={icons.printer}/>"Print {dish.brought.with_noun("label", "labels")}"
    </button>
  </div>
  <ul class="labels">
    for _portion in 0..dish.brought {
      <li>
        <Tub number={dish.number}/>
        <div class="typed">
          <h3>{dish.batch.recipe.name}</h3>
          <p class="muted">"From {dish.cook} · swapped {locale.date(swap.details.day)}"</p>
          <p><b>"{dish.batch.recipe.diet.label} · {allergen_line(dish.batch.recipe)}"</b></p>
          <p>{dish.batch.reheating}</p>
        </div>
      </li>
    }
  </ul>
}
