// What a swap's link opens.
import locale
import ../../src/invitations
import ./dish_forms { NewDishForm }
import ./layout { NarrowShell }
import ./swap_header { Facts }

view JoinScreen(code: Text) at "/join/{code}" in NarrowShell {
  live invitation = await Server.invitations.preview(code)

  <title>"Join {@invitation.details.title}"</title>
  <h1>{@invitation.details.title}</h1>
  <Facts details={@invitation.details} host={@invitation.host}/>
  if not @invitation.dish_names.is_empty() {
    <p class="frosted typed"><b>"On the list: "</b>{locale.list(@invitation.dish_names)}</p>
  }
  if @invitation.refusal is some(refusal) {
    <p class="alert">{refusal}</p>
  } else {
    <NewDishForm code={code}/>
  }
  if @invitation.swap_id is some(id) { <p><a href="/swaps/{id}">"Go to the swap"</a></p> }
}
