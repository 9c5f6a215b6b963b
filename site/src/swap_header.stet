// What a swap is called, and when and where it is.
import icons { Icon }
import locale
import widgets/menus
import ../../src/swaps { Details, Summary }
import ./swap_forms { DetailsDialog }

pub view SwapHeader(swap: Summary) {
  <header class="swap-header">
    <h1>{swap.details.title}</h1>
    if swap.is_host { <ManageMenu swap={swap}/> }
    <Facts details={swap.details} host={if swap.is_host { "you" } else { swap.host }}/>
  </header>
}

pub view Facts(details: Details, host: Str) {
  <div class="facts">
    <ul>
      <li>
        <Icon name={icons.calendar}/>
        {locale.date(details.day, :full)}
        if details.starts is some(starts) { " at {locale.time(starts)}" }
      </li>
      if not details.place.is_blank() { <li><Icon name={icons.map_pin}/>{details.place}</li> }
      <li><Icon name={icons.house}/>"Hosted by {host}"</li>
    </ul>
    if not details.note.is_blank() { <p class="typed screen-only">{details.note}</p> }
  </div>
}

view ManageMenu(swap: Summary) {
  var is_editing = false

  <menus.Menu class="screen-only">
    view label() { <Icon name={icons.settings_2}/>"Manage" }
    <menus.MenuItem on.click={@is_editing = true}>"Edit details"</menus.MenuItem>
  </menus.Menu>
  if @is_editing {
    <DetailsDialog swap={swap} on.close={@is_editing = false}/>
  }
}
