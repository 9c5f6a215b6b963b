// The forms for a swap's details.
import editing { Draft }
import router
import widgets/dialog
import ../../src/swaps { Details, Summary }
import ./layout { Field }

pub view NewSwapForm() {
  var draft = Draft<Details>.blank()

  <form
    class="card"
    edits={edit @draft}
    key={1}
    on.submit={
      id = await Server.swaps.start(form)
      router.push("/swaps/{id}")
    }
  >
    <DetailsFields details={edit @draft}/>
    <footer>
      <button type="button" on.click={router.push("/")}>"Cancel"</button>
      <button class="primary">"Start the swap"</button>
    </footer>
  </form>
}

pub view DetailsDialog(swap: Summary, on.close) {
  var draft = Draft.of(swap.details)

  <dialog.AlertDialog aria-label="Swap details" class="roomy" on.close={on.close()}>
    <form
      edits={edit @draft}
      key={swap.id}
      on.submit={
        await Server.swaps.update(swap.id, form)
        on.close()
      }
    >
      <h2>"Swap details"</h2>
      <DetailsFields details={edit @draft}/>
      <footer>
        <button type="button" on.click={on.close()}>"Cancel"</button>
        <button class="primary">"Save"</button>
      </footer>
    </form>
  </dialog.AlertDialog>
}

view DetailsFields(edit details: Draft<Details>) {
  <Field
    label="Name of the swap"
    placeholder="Winter stock-up"
    value={edit @details.title}
    required
  />
  <div class="pair">
    <Field label="Day" type="date" value={edit @details.day} required/>
    <Field label="Time" type="time" value={edit @details.starts}/>
  </div>
  <Field label="Place" value={edit @details.place}/>
  <label>
    "Note for the cooks"
    <textarea
      placeholder="How big is a portion? What should it be frozen in?"
      value={edit @details.note}
    ></textarea>
  </label>
}
