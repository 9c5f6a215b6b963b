// What a visitor sees, at any address, until they sign in.
import icons { Icon }
import router
import ./sign_in { SignInForm }
import ./tub { Tub }

pub view Welcome() {
  <main class="welcome">
    <div class="stack">
      <h1>"Freezer Meal Swap"</h1>
      <p class="lead">"Bring a batch of one dish. Take home a box of everyone else's."</p>
      <div
        class="frosted trade"
        role="img"
        aria-label="Six tubs of one dish are swapped for six different ones"
      >
        <div>
          for _portion in 0..6 { <Tub number={1}/> }
        </div>
        <Icon name={icons.arrow_right}/>
        <div>
          for number in 2..8 { <Tub number={number}/> }
        </div>
      </div>
      <ol class="wide-only">
        <li>"Say what you'll cook, and how many portions."</li>
        <li>"Tick the dishes that your household would eat."</li>
        <li>"On the day, pack your box from your own list."</li>
      </ol>
    </div>
    <div class="stack">
      if router.segments().first() == "join" {
        <p class="alert primary sign-in">
          "You've been invited to a swap. Sign in or create an account to see it."
        </p>
      }
      <SignInForm/>
    </div>
  </main>
}
