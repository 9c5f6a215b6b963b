// One swap, as its host or one of its cooks sees it.
import widgets/tabs
import ../../src/dishes
import ../../src/swaps { Summary }
import ./dish_list { DishList }
import ./host_desk { HostDesk }
import ./layout { Shell }
import ./swap_header { SwapHeader }

table Pane | label: Str {
  host     | "Host's desk"
  dishes   | "Dishes"
}

fn is_offered(pane: Pane, swap: Summary) -> Bool {
  match pane {
    :host => swap.is_host
    :dishes => true
  }
}

view SwapScreen(id: Text, edit show: Pane? = none) at "/swaps/{id}" in Shell {
  live swap = await Server.swaps.one(id)
  live listed = await Server.dishes.list(id)
  live panes = Pane.all.filter(pane => is_offered(pane, @swap))
  live selected = if @show is some(show) and @panes.has(show) { show } else { @panes[0] }

  <title>{@swap.details.title}</title>
  <main class="flow">
    <SwapHeader swap={@swap}/>
    <tabs.Tabs
      id="panes"
      class="screen-only"
      aria-label="Parts of this swap"
      items={@panes}
      selected={@selected}
      on.select={@show = value}
    >
      view label(pane) { {pane.label} }
    </tabs.Tabs>
    <tabs.Panel id="panes" class="stack pane">
      match @selected {
        :host => <HostDesk swap={@swap} is_cooking={@listed.any(dish => dish.is_mine)}/>
        :dishes => <DishList swap={@swap} dishes={@listed}/>
      }
    </tabs.Panel>
  </main>
}
