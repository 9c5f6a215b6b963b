// The link that the host sends to their cooks.
import browser
import icons { Icon }
import widgets/dialog
import widgets/toasts
import ../../src/invitations

pub view InvitePanel(swap_id: Str, is_cooking: Bool) {
  live code = Server.invitations.code(swap_id)
  var origin = ""

  // The server draws this view too, and only a browser knows the address that it was reached at.
  task find_origin { @origin = browser.window.origin }

  <div class="frosted stack">
    <hgroup>
      <h2>"Invite your cooks"</h2>
      <p>"Anyone with this link can add a dish, until you close the list."</p>
    </hgroup>
    if @code is some(code) {
      link = "{@origin}/join/{code}"
      <input aria-label="Invitation link" readonly value={link}/>
      <div class="row">
        <button on.click={await copy_link(link)}><Icon name={icons.link}/>"Copy link"</button>
        if not is_cooking {
          <a class="button" href="/join/{code}">
            <Icon name={icons.cooking_pot}/>"Add your own dish"
          </a>
        }
        <button class="ghost end" on.click={await renew_link(swap_id)}>"Make a new link"</button>
      </div>
    }
  </div>
}

fn copy_link(link: Str) {
  if await Clipboard.write(link) {
    toasts.show("The link is copied.", kind: :success)
  } else {
    toasts.show(
      "This browser wouldn't copy it. Select the link and copy it yourself.",
      kind: :error,
    )
  }
}

fn renew_link(swap_id: Str) {
  detail = "The old link will stop working. Cooks who have already joined stay on the list."
  if await dialog.confirm("Make a new link?", detail: detail, accept: "Replace the link") {
    await Server.invitations.renew(swap_id)
  }
}
