// What a swap is called, when and where it is, and how far it has got.
import calls
import icons { Icon }
import locale
import router
import widgets/dialog
import widgets/menus
import ../../share/ways { Way }
import ../../src/swaps { Details, Stage, Summary }
import ./swap_forms { DetailsDialog }

pub view SwapHeader(swap: Summary, dealt_by: Way?) {
  <header class="swap-header">
    <h1>{swap.details.title}</h1>
    if swap.is_host { <ManageMenu swap={swap}/> }
    <Facts
      details={swap.details}
      host={if swap.is_host { "you" } else { swap.host }}
      dealt_by={dealt_by}
    />
    <ol class="stages screen-only" aria-label="Progress">
      for stage in Stage.all key stage {
        <li
          class.reached={Int(stage) <= Int(swap.stage)}
          aria-current={if stage == swap.stage { "step" }}
        >
          {stage_name(stage)}
        </li>
      }
    </ol>
  </header>
}

pub table stage_name(stage: Stage) -> Str {
  :open   => "List open"
  :closed => "List closed"
  :dealt  => "Boxes dealt"
}

pub view Facts(details: Details, host: Str, dealt_by: Way? = none) {
  <div class="facts">
    <ul>
      <li>
        <Icon name={icons.calendar}/>
        {locale.date(details.day, :full)}
        if details.starts is some(starts) { " at {locale.time(starts)}" }
      </li>
      if not details.place.is_blank() { <li><Icon name={icons.map_pin}/>{details.place}</li> }
      <li><Icon name={icons.house}/>"Hosted by {host}"</li>
      if dealt_by is some(way) {
        <li><Icon name={icons.package_open}/>"Dealt with {way.label}"</li>
      }
    </ul>
    if not details.note.is_blank() { <p class="typed screen-only">{details.note}</p> }
  </div>
}

view ManageMenu(swap: Summary) {
  live decision = calls.deciding_on(swap)
  var is_editing = false

  action delete() {
    skip if running

    is_sure = await dialog.confirm(
      "Delete {swap.details.title}?",
      detail: "Its dishes and packing lists will be gone for everyone, for good.",
      accept: "Delete it",
      is_destructive: true,
    )

    if not is_sure { return }
    await Server.swaps.delete(@decision.seen)
    router.replace("/")
  }

  <menus.Menu class="screen-only">
    view label() { <Icon name={icons.settings_2}/>"Manage" }
    <menus.MenuItem on.click={@is_editing = true}>"Edit details"</menus.MenuItem>
    <menus.MenuItem class="danger" on.click={delete()}>"Delete this swap"</menus.MenuItem>
  </menus.Menu>
  if @is_editing {
    <DetailsDialog swap={swap} on.close={@is_editing = false}/>
  }
}
