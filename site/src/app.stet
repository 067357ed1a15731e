// The page: a canvas that fills the window, with the scoreboard and the commentary over it.
import browser
import icons { Icon }
import widgets/shortcuts
import widgets/tooltips
import ./commentary { in_meters }
import ./game
import ./rounds { Round }
import ./sound

type Action = arch | start_over

const commands: List<shortcuts.Command<Action>> = [
  shortcuts.Command { id: Action.arch, label: "Arch her back", keys: "space" },
  shortcuts.Command { id: Action.start_over, label: "Start this round over", keys: "r" },
]

fn run(action: Action) {
  match action {
    :arch => game.arch()
    :start_over => game.choose(game.round)
  }
}

view Page() {
  var listener = shortcuts.Listener()

  <main class="dark" on.keydown={if @listener.press(event, commands) is some(id) { run(id) }}>
    <canvas
      id="stadium"
      role="img"
      tabindex="0"
      aria-label="A stadium in a lunar crater. Drag from the rim toward the middle to make the fans leap, and press Space to arch the athlete's back."
      on.mount={game.show_on(element)}
      on.pointerdown={game.press(event)}
      on.pointermove={game.drag(event)}
      on.pointerup={game.lift(event)}
      on.pointercancel={game.lift(event)}
    ></canvas>
    if game.has_gpu == false {
      <p class="alert no-gpu">"This page needs WebGPU."</p>
    } else {
      <header><Scoreboard/><Controls/></header>
      <Altimeter/>
      <div id="clearing"></div>
      <footer><Commentary/></footer>
    }
    <tooltips.Tooltips/>
  </main>
}

view Scoreboard() {
  <hgroup>
    <h1>"Everybody Jump"</h1>
    <p>"{game.round.title} · bar at {in_meters(game.round.bar)}"</p>
    card = game.scorecard
    if card.best > 0 {
      <p class="score">
        if card.is_champion() { <Icon name={icons.medal}/> "Gold medal · " }
        "Best {in_meters(card.best)} · {card.misses.with_noun("miss", "misses")}"
      </p>
    }
  </hgroup>
}

view Commentary() {
  <div class="commentary">
    <div class="remark {game.remark.mood.name}" role="status">
      <h2>{game.remark.headline}</h2>
      <p>{game.remark.detail}</p>
    </div>
  </div>
}

// The focus goes back to the stadium after a click, or Space would press the same button again.
view Controls() {
  <nav aria-label="Controls" on.click={Window.focus("stadium")}>
    for round in Round.all {
      <button
        class="round"
        class.won={game.scorecard.cleared.has(round)}
        aria-label={round.title}
        aria-pressed={round == game.round}
        data-tip="{round.title}: {in_meters(round.bar)}, against {round.rival}"
        on.click={game.choose(round)}
      >
        "{Int(round) + 1}"
      </button>
    }
    <button class="wordy" on.click={game.ask_coach()}>"Show me"</button>
    <button aria-label="Sound" aria-pressed={sound.is_on} on.click={sound.toggle()}>
      <Icon name={if sound.is_on { icons.volume_2 } else { icons.volume_x }}/>
    </button>
  </nav>
}

// The top of the gauge is this many millimeters up.
const gauge_height = 125_000.0

fn gauge_percent(height: Int) -> F64 { 100.0 * F64(height) / gauge_height }

view Altimeter() {
  <div class="altimeter" class.shown={game.height > 0} aria-hidden="true">
    <span class="bar-mark" style.bottom="{gauge_percent(game.round.bar)}%"></span>
    <span class="her-mark" style.bottom="{gauge_percent(game.height)}%">
      {in_meters(game.height)}
    </span>
  </div>
}
