// The host's tables, each of which has a row for every cook.
import icons { Icon }
import extra/data_table { Column, Query, column }
import widgets/dialog
import ../../share/food { max_portions }
import ../../src/hosting { Standing }
import ./tub { Tub }

pub view ReadinessTable(swap_id: Str, standings: List<Standing>) {
  live columns: List<Column> = [
    column("promised", "Brings"),
    column("ticks_given", "Has ticked"),
    column("ticks_got", "Ticked by"),
    column("takes", "Would take home", numeric: true, has_data: false),
    data_table.actions_column("Remove"),
  ]

  <CooksTable label="Cooks" standings={standings} columns={@columns}>
    view cell(standing, field) {
      match field {
        "ticks_given" => "{standing.ticks_given.with_noun("dish", "dishes")}"
        "ticks_got" => "{standing.ticks_got.with_noun("cook", "cooks")}"
        "actions" => <RemoveButton swap_id={swap_id} standing={standing}/>
        else => "{standing.promised}"
      }
    }
  </CooksTable>
}

pub view CountsTable(swap_id: Str, standings: List<Standing>) {
  live columns: List<Column> = [
    column("promised", "Promised"),
    column("brought", "Arrived", sortable: false),
    column("takes", "Would take home", numeric: true, has_data: false),
  ]

  <CooksTable label="Counts" standings={standings} columns={@columns}>
    view cell(standing, field) {
      if field == "brought" {
        <Counter swap_id={swap_id} standing={standing}/>
      } else {
        "{standing.promised}"
      }
    }
  </CooksTable>
}

pub view BoxesTable(standings: List<Standing>) {
  live columns: List<Column> = [
    column("piles", "In their box", cell_class: "wrap", has_data: false),
    column("takes", "Takes home", numeric: true, has_data: false),
  ]

  <CooksTable label="Boxes" standings={standings} columns={@columns}>
    view cell(standing, _field) {
      <ul class="piles">
        for seat, count in standing.box if count > 0 key seat {
          <li><Tub number={seat + 1}/><span>"{count} × {standings[seat].dish}"</span></li>
        }
      </ul>
    }
  </CooksTable>
}

// Puts the cook before the other columns. `cell` draws those, apart from "takes".
view CooksTable(
  label: Str,
  standings: List<Standing>,
  columns: List<Column>,
  cell: view(Standing, Text),
) {
  var query = Query { page_size: 50 }  // The largest swap fits on one page.
  live all_columns = [column("cook", "Cook", cell_class: "wrap")] + columns
  live table =
    data_table.table(standings, it => it.cook_id, @all_columns, @query, on.query: @query = value)

  <data_table.Table table={@table} label={label} empty="Nobody has added a dish yet.">
    view cell(standing, field) {
      match field {
        "cook" => <CookCell standing={standing}/>
        "takes" => <TakesHome standing={standing}/>
        else => cell(standing, field)
      }
    }
  </data_table.Table>
}

view CookCell(standing: Standing) {
  <div class="cook">
    <Tub number={standing.number}/>
    <div><b>{standing.cook}</b><small class="muted">{standing.dish}</small></div>
  </div>
}

view TakesHome(standing: Standing) {
  live total = standing.box.sum()

  <span
    class="badge takes"
    class.warning={@total < standing.brought}
    class.success={0 < @total and @total == standing.brought}
  >
    "{@total} of {standing.brought}"
  </span>
}

view RemoveButton(swap_id: Str, standing: Standing) {
  fn remove() {
    is_sure = await dialog.confirm(
      "Take {standing.cook} off the list?",
      detail: "This also replaces the invitation link, so send the new one to anyone who hasn't joined.",
      accept: "Remove",
      is_destructive: true,
    )

    if is_sure { await Server.hosting.remove_cook(swap_id, standing.cook_id) }
  }

  <button class="icon ghost" aria-label="Remove {standing.cook}" on.click={await remove()}>
    <Icon name={icons.user_x}/>
  </button>
}

view Counter(swap_id: Str, standing: Standing) {
  // Each press counts on from the last, even if that hasn't been saved yet.
  live count: Int =
    Server.hosting.set_count.pending_for(standing.cook_id)?.count else standing.brought

  fn set(new_count: Int) {
    Server.hosting.set_count(standing.cook_id, swap_id, new_count)
  }

  <div class="counter">
    if @count == 0 {
      <button
        class="small"
        aria-label="Mark {standing.cook} present"
        on.click={set(standing.promised)}
      >
        "Mark present"
      </button>
    } else {
      <button class="small" aria-label="Mark {standing.cook} absent" on.click={set(0)}>
        "Mark absent"
      </button>
    }
    <div class="stepper">
      <button
        class="icon"
        aria-label="One fewer from {standing.cook}"
        disabled={@count == 0}
        on.click={set(@count - 1)}
      >
        <Icon name={icons.minus}/>
      </button>
      <output class.warning={@count != standing.promised}>"{@count}"</output>
      <button
        class="icon"
        aria-label="One more from {standing.cook}"
        disabled={@count == max_portions}
        on.click={set(@count + 1)}
      >
        <Icon name={icons.plus}/>
      </button>
    </div>
  </div>
}
