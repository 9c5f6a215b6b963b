// The swaps that someone hosts or cooks for.
import icons { Icon }
import locale
import ../../src/swaps { Summary }
import ./layout { Shell }
import ./swap_header { stage_name }

view HomeScreen() at "/" in Shell {
  live mine = await Server.swaps.mine()
  var today = locale.local_date(Clock.now())
  live past_count = @mine.count(swap => @today is some(today) and swap.details.day < today)

  <title>"Your swaps"</title>
  <main class="flow">
    <header>
      <hgroup>
        <h1>"Your swaps"</h1>
        <p>"Cook one big batch, and fill your freezer with everyone else's."</p>
      </hgroup>
      <a class="button primary" href="/new"><Icon name={icons.plus}/>"Host a swap"</a>
    </header>
    if @past_count == @mine.size {
      <div class="empty">
        <Icon name={icons.cooking_pot}/>
        <h2>"No swaps coming up"</h2>
        <p>"Host one and invite your friends, or open the link that a host has sent you."</p>
      </div>
    } else {
      <ul class="tiles upcoming">
        for swap in @mine[@past_count..] { <SwapCard swap={swap}/> }
      </ul>
    }
    if @past_count > 0 {
      <section>
        <h2>"Past swaps"</h2>
        <ul class="tiles past">
          for swap in @mine[..@past_count].reversed() { <SwapCard swap={swap}/> }
        </ul>
      </section>
    }
  </main>
}

view SwapCard(swap: Summary) {
  <li>
    <a class="card swap-card" href="/swaps/{swap.id}">
      <span class="calendar-leaf">
        <small>{locale.date(swap.details.day, :short_month)}</small>
        <b>"{swap.details.day.day}"</b>
      </span>
      <div>
        <h3>{swap.details.title}</h3>
        <p class="muted">"Hosted by {if swap.is_host { "you" } else { swap.host }}"</p>
        <p class="muted">
          "{swap.cook_count.with_noun("cook", "cooks")} · {swap.portions.with_noun("portion", "portions")}"
        </p>
        <div class="row">
          <span
            class="badge"
            class.primary={swap.stage is :open}
            class.success={swap.stage is :dealt}
          >
            {stage_name(swap.stage)}
          </span>
          if swap.needs_ticks { <span class="badge warning">"Needs your ticks"</span> }
          if swap.has_allergen_warning { <span class="badge danger">"Allergen added"</span> }
        </div>
      </div>
    </a>
  </li>
}
