// Where someone becomes a host.
import ./layout { NarrowShell }
import ./swap_forms { NewSwapForm }

view NewSwapScreen() at "/new" in NarrowShell {
  <title>"Host a swap"</title>
  <hgroup>
    <h1>"Host a swap"</h1>
    <p>"A name and a day are enough. You'll get a link to send to your cooks."</p>
  </hgroup>
  <NewSwapForm/>
}
