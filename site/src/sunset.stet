// The end of the day: the map of the cleaned hide, and the score.
import extra/zoomable { Zoomable }
import ./art/chart { Chart, Cracks, Missed, Picked, Shade, SpotList }
import ./play
import ./records
import ./rules/game { Game }
import ./rules/ticks { Tally }

pub view Sunset(game: Game) {
  live tally = game.ticks.tally()

  // The card takes the focus, so that a last press of Space doesn't start another day.
  <section class="sunset" tabindex="-1" autofocus aria-label="Sunset">
    <hgroup>
      <h1>{verdict(@tally)}</h1>
      <p id="summary">
        "You picked {@tally.collected} of {game.temper.buffalo.title}'s {@tally.total} ticks."
      </p>
    </hgroup>
    <figure>
      <Zoomable label="Map of the hide">
        <Chart ticks={game.ticks} mud={game.mud} footprints={game.footprints}/>
      </Zoomable>
      <SpotList ticks={game.ticks}/>
      <Legend/>
    </figure>
    <Figures game={game}/>
    <footer>
      <button class="primary" on.click={play.start(game.temper.buffalo)}>"Another day"</button>
      <button on.click={play.show_title(game.temper.buffalo)}>"Choose a buffalo"</button>
    </footer>
  </section>
}

table verdict_for(percent: Int) -> Str {
  100     => "Spotless!"
  80..=99 => "Very nearly clean"
  40..=79 => "A fair day's picking"
  else    => "Still rather itchy"
}

fn verdict(tally: Tally) -> Str { verdict_for(100 * tally.collected / max(tally.total, 1)) }

view Figures(game: Game) {
  <dl>
    <div><dt>"Ticks"</dt><dd>"{game.ticks.points} pts"</dd></div>
    <div><dt>"Cracks"</dt><dd>"{game.mud.points()} pts"</dd></div>
    <div><dt>"Spare daylight"</dt><dd>"{game.bonus()} pts"</dd></div>
    <div class="total"><dt>"Score"</dt><dd>"{game.score()}"</dd></div>
    <div class.new-best={records.is_new_best}>
      <dt>
        if records.is_new_best { "A new best!" } else { "Your best" }
      </dt>
      <dd>"{records.best_on(game.temper.buffalo)}"</dd>
    </div>
    <div><dt>"Launches"</dt><dd>"{game.launches}"</dd></div>
    <div><dt>"Falls"</dt><dd>"{game.falls}"</dd></div>
  </dl>
}

view Legend() {
  <figcaption>
    for shade in Shade.all {
      <span><i class="swatch {shade.name}"></i>{shade.label}</span>
    }
    <span>
      <svg class="swatch" viewBox="18 12 38 38" aria-hidden="true"><Cracks/></svg>"Crusted"
    </span>
    <span><svg viewBox="-16 -16 32 32" aria-hidden="true"><Picked/></svg>"Tick picked"</span>
    <span><svg viewBox="-16 -16 32 32" aria-hidden="true"><Missed/></svg>"Tick missed"</span>
    <span><b aria-hidden="true">"···"</b>"Your footprints"</span>
  </figcaption>
}

expect verdict(Tally { collected: 53, total: 54 }) == "Very nearly clean"
expect verdict(Tally { collected: 11, total: 26 }) == "A fair day's picking"
