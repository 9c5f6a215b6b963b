// Where the host runs a swap.
import calls
import icons { Icon }
import locale
import widgets/dialog
import ../../src/hosting { Standings }
import ../../src/swaps { Summary }
import ./cooks_table { CooksTable, goes_home_short }
import ./invite_panel { InvitePanel }
import ./way_picker { WayPicker }

pub view HostDesk(swap: Summary, is_cooking: Bool) {
  live standings = Server.hosting.standings(swap.id)

  if swap.stage is :open { <InvitePanel swap_id={swap.id} is_cooking={is_cooking}/> }
  if @standings is some(standings) {
    match swap.stage {
      :open => <Closing swap_id={swap.id} standings={standings}/>
      :closed => <Counting swap_id={swap.id} standings={standings}/>
      :dealt => <Dealt swap_id={swap.id} standings={standings}/>
    }
    if swap.stage is not :dealt { <WayPicker swap_id={swap.id} saved={standings.way}/> }
    <CooksTable key={swap.stage} swap={swap} standings={standings.cooks}/>
  }
}

view Closing(swap_id: Str, standings: Standings) {
  live decision = calls.deciding_on(standings)
  live is_saving = not Server.hosting.set_way.pending.is_empty()

  fn close() {
    detail = "{describe_trial_deal(standings)} Nobody can join, or change a dish or a tick, once it's closed, except to add an allergen. You can't reopen it."
    if await dialog.confirm("Close the list?", detail: detail, accept: "Close it") {
      await Server.hosting.close(swap_id, @decision.seen)
    }
  }

  <div class="heading">
    <hgroup>
      <h2>"Is everyone ready?"</h2>
      <p class="trial-deal">
        if standings.cooks.size < 2 {
          "It takes at least two cooks to swap."
        } else {
          {describe_trial_deal(standings)}
        }
      </p>
    </hgroup>
    <button
      class="primary"
      disabled={standings.cooks.size < 2 or @is_saving}
      on.click={await close()}
    >
      <Icon name={icons.lock}/>"Close the list"
    </button>
  </div>
}

view Counting(swap_id: Str, standings: Standings) {
  live decision = calls.deciding_on(standings)
  live is_saving =
    not (Server.hosting.set_count.pending.is_empty() and Server.hosting.set_way.pending.is_empty())

  <div class="heading">
    <hgroup>
      <h2>"On the day, count what arrives"</h2>
      <p class="trial-deal">{describe_trial_deal(standings)}</p>
    </hgroup>
    <button
      class="primary"
      disabled={@is_saving}
      on.click={await Server.hosting.deal(swap_id, @decision.seen)}
    >
      <Icon name={icons.package_open}/>"Deal the boxes"
    </button>
  </div>
}

view Dealt(swap_id: Str, standings: Standings) {
  live decision = calls.deciding_on(standings)
  live brought = standings.cooks.sum(it => it.brought).with_noun("portion", "portions")
  live boxed = standings.cooks.sum(it => it.box.sum())
  live spare = standings.cooks.sum(it => it.spare)

  fn take_back() {
    detail = "Everyone's packing list goes until you deal again, and one new count, or another way, can change any box."
    if await dialog.confirm("Take the deal back?", detail: detail, accept: "Take it back") {
      await Server.hosting.take_back(swap_id, @decision.seen)
    }
  }

  <div class="heading">
    <hgroup>
      <h2>"Every box"</h2>
      <p>"{@brought} arrived: {@boxed} in boxes, and {@spare} on the spare table."</p>
    </hgroup>
    <div class="row screen-only">
      <button class="ghost" on.click={await take_back()}>
        <Icon name={icons.undo_2}/>"Take the deal back"
      </button>
      <button on.click={Window.print()}><Icon name={icons.printer}/>"Print"</button>
    </div>
  </div>
}

fn describe_trial_deal(standings: Standings) -> Text {
  short = standings.cooks.filter(goes_home_short).map(it => copy it.cook)
  if short.is_empty() { return "As things stand, every box will be full." }
  spare = standings.cooks.sum(it => it.spare).with_noun("portion", "portions")
  "As things stand, {locale.list(short)} will go home short, with {spare} left on the spare table."
}
