// Where the host compares the ways to deal, and picks one.
import locale
import ../../share/ways { Way }
import ../../src/hosting { Forecast }

table explain(way: Way) -> Str {
  :rounds_only => "No trades, for the most variety."
  :varied      => "Trades fill short boxes, but a helper only takes a dish up to half their box."
  :fullest     => "Trades fill all that they can, even if a helper gets a lot of one dish."
}

pub view WayPicker(swap_id: Str, saved: Way) {
  live forecasts = Server.hosting.forecasts(swap_id)

  // A pick shows at once, and goes back if the server refuses it.
  live chosen = Server.hosting.set_way.pending_for(swap_id)?.way else saved

  <fieldset class="ways">
    <legend>"Way to deal"</legend>
    for way in Way.all key way {
      <label class="card way">
        <input
          type="radio"
          name="way"
          aria-label={way.label}
          aria-describedby="about-{way.name}"
          checked={way == @chosen}
          on.change={Server.hosting.set_way(swap_id, way)}
        />
        <b>{way.label}</b>
        <span id="about-{way.name}" class="about">
          if @forecasts?.get(Int(way)) is some(forecast) { <Figures forecast={forecast}/> }
          <small class="muted">{explain(way)}</small>
        </span>
      </label>
    }
  </fieldset>
}

view Figures(forecast: Forecast) {
  <span class="figures">"{forecast.boxed} in boxes, {forecast.spare} spare"</span>
  if forecast.short.is_empty() {
    <span class="verdict success">"Nobody short"</span>
  } else {
    <span class="verdict warning typed">"Short: {locale.list(forecast.short)}"</span>
  }
}
