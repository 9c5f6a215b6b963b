// One swap, as its host or one of its cooks sees it.
import ../../src/swaps
import ./layout { Shell }
import ./swap_header { SwapHeader }

view SwapScreen(id: Text) at "/swaps/{id}" in Shell {
  live swap = await Server.swaps.one(id)

  <title>{@swap.details.title}</title>
  <main class="flow">
    <SwapHeader swap={@swap}/>
  </main>
}
