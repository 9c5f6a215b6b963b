// One swap, as its host or one of its cooks sees it.
import ../../src/dishes
import ../../src/swaps
import ./dish_list { DishList }
import ./invite_panel { InvitePanel }
import ./layout { Shell }
import ./swap_header { SwapHeader }

view SwapScreen(id: Text) at "/swaps/{id}" in Shell {
  live swap = await Server.swaps.one(id)
  live listed = await Server.dishes.list(id)

  <title>{@swap.details.title}</title>
  <main class="flow">
    <SwapHeader swap={@swap}/>
    if @swap.is_host {
      <InvitePanel swap_id={id} is_cooking={@listed.any(dish => dish.is_mine)}/>
    }
    <DishList swap={@swap} dishes={@listed}/>
  </main>
}
