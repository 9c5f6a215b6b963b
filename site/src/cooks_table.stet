// The host's table of cooks, whose columns follow the swap's stage.
import calls { Seen }
import icons { Icon }
import extra/data_table { Column, Query, column }
import widgets/dialog
import ../../share/food { box_size, is_short, max_portions }
import ../../src/hosting { Standing }
import ../../src/swaps { Stage, Summary }
import ./tub { Tub }

fn columns_for(stage: Stage) -> List<Column> {
  cook = column("cook", "Cook", cell_class: "wrap")
  heading = if stage is :dealt { "Takes home" } else { "Would take home" }
  takes = column("takes", heading, numeric: true, has_data: false)
  match stage {
    :open => [
      cook,
      column("promised", "Brings"),
      column("ticks_given", "Has ticked"),
      column("ticks_got", "Ticked by"),
      takes,
      data_table.actions_column("Remove"),
    ]
    :closed => [
      cook,
      column("promised", "Promised"),
      column("brought", "Arrived", sortable: false),
      takes,
    ]
    :dealt => [cook, column("piles", "In their box", cell_class: "wrap", has_data: false), takes]
  }
}

pub view CooksTable(swap: Summary, standings: List<Standing>) {
  var query = Query { page_size: 50 }  // The largest swap fits on one page.
  live columns = columns_for(swap.stage)
  live table =
    data_table.table(standings, it => it.cook_id, @columns, @query, on.query: @query = value)

  <data_table.Table table={@table} label="Cooks" empty="Nobody has added a dish yet.">
    view cell(standing, field) {
      match field {
        "cook" => <CookCell standing={standing}/>
        "ticks_given" => "{standing.ticks_given.with_noun("dish", "dishes")}"
        "ticks_got" => "{standing.ticks_got.with_noun("cook", "cooks")}"
        "promised" => <span class="figure">"{standing.promised}"</span>
        "brought" => <Counter swap_id={swap.id} standing={standing}/>
        "piles" => <BoxContents standing={standing} standings={standings}/>
        "takes" => <span class="figure"><TakesHome standing={standing}/></span>
        "actions" => <RemoveButton swap_id={swap.id} standing={standing}/>
        else => "{@table.cell_text(standing, field)}"
      }
    }
  </data_table.Table>
}

view BoxContents(standing: Standing, standings: List<Standing>) {
  <ul class="piles">
    for seat, count in standing.box if count > 0 key seat {
      <li><Tub number={seat + 1}/><span class="typed">"{count} × {standings[seat].dish}"</span></li>
    }
    if standing.traded.gained > 0 {
      <li class="traded muted">"Gained {standing.traded.gained}"</li>
    }
    if standing.traded.exchanged > 0 {
      <li class="traded muted">"Exchanged {standing.traded.exchanged} to help others"</li>
    }
  </ul>
}

view CookCell(standing: Standing) {
  <div class="cook">
    <Tub number={standing.number}/>
    <div class="typed">
      <b>{standing.cook}</b>
      <small class="muted">{standing.dish}</small>
      if standing.room is some(room) { <small class="room">"Has room for {room}"</small> }
    </div>
  </div>
}

pub fn goes_home_short(standing: Standing) -> Bool {
  is_short(standing.box.sum(), standing.brought, standing.room)
}

view TakesHome(standing: Standing) {
  live total = standing.box.sum()
  live is_box_short = goes_home_short(standing)

  <span
    class="badge takes"
    class.warning={@is_box_short}
    class.success={@total > 0 and not @is_box_short}
  >
    "{@total} of {box_size(standing.brought, standing.room)}"
  </span>
}

// Cooks can share a name, but each dish has its own number.
fn spoken_name(standing: Standing) -> Text { "{standing.cook} (dish {standing.number})" }

view RemoveButton(swap_id: Str, standing: Standing) {
  fn remove() {
    is_sure = await dialog.confirm(
      "Take {standing.cook} off the list?",
      detail: "This also replaces the invitation link, so send the new one to anyone who hasn't joined.",
      accept: "Remove",
      is_destructive: true,
    )

    if is_sure { await Server.hosting.remove_cook(swap_id, standing.cook_id) }
  }

  <button class="icon ghost" aria-label="Remove {spoken_name(standing)}" on.click={await remove()}>
    <Icon name={icons.user_x}/>
  </button>
}

view Counter(swap_id: Str, standing: Standing) {
  // Each press counts on from the last, even if that hasn't been saved yet.
  live count: Int =
    Server.hosting.set_count.pending_for(standing.cook_id)?.count else standing.brought

  fn set(new_count: Int) {
    // allow(unchecked-edit): the count is meant to change as the host watches.
    Server.hosting.set_count(standing.cook_id, swap_id, Seen.of(@count), new_count)
  }

  <div class="counter">
    if @count == 0 {
      <button
        class="small"
        aria-label="Mark {spoken_name(standing)} present"
        on.click={set(standing.promised)}
      >
        "Mark present"
      </button>
    } else {
      <button class="small" aria-label="Mark {spoken_name(standing)} absent" on.click={set(0)}>
        "Mark absent"
      </button>
    }
    <div class="stepper figure">
      <button
        class="icon"
        aria-label="One fewer from {spoken_name(standing)}"
        disabled={@count == 0}
        on.click={set(@count - 1)}
      >
        <Icon name={icons.minus}/>
      </button>
      <output class.warning={@count != standing.promised}>"{@count}"</output>
      <button
        class="icon"
        aria-label="One more from {spoken_name(standing)}"
        disabled={@count == max_portions}
        on.click={set(@count + 1)}
      >
        <Icon name={icons.plus}/>
      </button>
    </div>
  </div>
}
