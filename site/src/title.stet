// The first screen: what the game is, and a choice of buffalo.
import ./play
import ./records
import ./rules/herd { Buffalo }

pub view Title() {
  <header>
    <h1>"The Buffalo " <em>"Is"</em> " the Level"</h1>
    <p>"You're an oxpecker. Pick off every tick by sunset, and mind: each step tickles."</p>
  </header>
  <div class="choices">
    <fieldset>
      <legend class="sr-only">"Your buffalo"</legend>
      for buffalo in Buffalo.all { <Choice buffalo={buffalo}/> }
    </fieldset>
    <button class="primary" autofocus on.click={play.start(play.buffalo)}>"Hop on"</button>
  </div>
}

view Choice(buffalo: Buffalo) {
  live best = records.best_on(buffalo)

  <label class="choice">
    <input
      type="radio"
      name="buffalo"
      aria-label={buffalo.title}
      checked={play.buffalo == buffalo}
      on.change={play.show_title(buffalo)}
    />
    <strong>{buffalo.title}</strong>
    <small>{buffalo.nature}</small>
    <small class="facts">
      "{buffalo.tick_count} ticks" if @best > 0 { " · " <span>"best {@best}"</span> }
    </small>
  </label>
}
