// The page: a canvas that fills the window, with the scoreboard and the commentary over it.
import browser
import icons { Icon }
import widgets/shortcuts
import widgets/tooltips
import ./card { BestPlace, Card }
import ./commentary { in_meters }
import ./game
import ./rounds { Round }
import ./saving
import ./sound

type Action = begin | left | right | lift | arch | start_over

const commands: List<shortcuts.Command<Action>> = [
  shortcuts.Command { id: Action.begin, label: "Begin on the light", keys: "down" },
  shortcuts.Command { id: Action.left, label: "Sweep left", keys: "left" },
  shortcuts.Command { id: Action.right, label: "Sweep right", keys: "right" },
  shortcuts.Command { id: Action.lift, label: "Lift", keys: "up" },
  shortcuts.Command { id: Action.arch, label: "Arch", keys: "space" },
  shortcuts.Command { id: Action.start_over, label: "Start over", keys: "r" },
]

fn run(action: Action, is_repeat: Bool) {
  match action {
    :begin | :left | :right | :lift if is_repeat => {}
    :begin => game.press_on_light()
    :left => game.hold(:left, true)
    :right => game.hold(:right, true)
    :lift => game.lift_keys()
    :arch => game.arch()
    :start_over => game.start_over()
  }
}

fn release(event: KeyEvent) {
  if event.key == "ArrowLeft" { game.hold(:left, false) }
  if event.key == "ArrowRight" { game.hold(:right, false) }
}

view Page() {
  var listener = shortcuts.Listener()
  var has_keyboard = false

  <main
    class="dark"
    on.keydown={
      @has_keyboard = true
      if @listener.press(event, commands) is some(id) { run(id, event.repeat) }
    }
    on.keyup={release(event)}
  >
    <canvas
      id="stadium"
      role="img"
      tabindex="0"
      aria-label="A stadium in a lunar crater. Drag from the rim toward the middle to make the fans leap, and press Space to arch the athlete's back. Or press Down to begin on the light, hold Left or Right to sweep, and press Up to lift."
      on.mount={game.show_on(element)}
      on.pointerdown={game.press(event, :stadium(game.across(event)))}
      on.pointermove={game.drag(event)}
      on.pointerup={game.lift(event)}
      on.pointercancel={game.lift(event)}
    ></canvas>
    <Overlay has_keyboard={@has_keyboard}/>
  </main>
}

// All that's laid over the stadium. It's beside the canvas and not around it, so no press is heard
// by both.
view Overlay(has_keyboard: Bool) {
  <div id="overlay" role="presentation" on.pointerdown={game.press(event, :overlay)}>
    if game.has_gpu == false {
      <p class="alert no-gpu">"This page needs WebGPU."</p>
    } else {
      <header><Scoreboard/><Controls/></header>
      <Altimeter/>
      <div id="clearing"><BarMarker/></div>
      <footer class.has-keyboard={has_keyboard}>
        <Commentary/>
        <shortcuts.Sheet commands={commands} aria-label="Keys"/>
      </footer>
    }
    if game.shows_card {
      <Card final={game.final} on.close={game.close_card()} on.new_final={game.new_final()}/>
    }
    <tooltips.Tooltips/>
  </div>
}

fn billing(round: Round, bar: Int) -> Text { "{round.title} · bar at {in_meters(bar)}" }

const every_billing = Round.all.flat_map(round => round.pegs().map(bar => billing(round, bar)))

view Scoreboard() {
  <hgroup>
    <h1>"Everybody Jump"</h1>
    <p data-room-for={every_billing.join("\n")}>{billing(game.round, game.bar)}</p>
    if game.is_in_final { <Tries/> } else { <PracticeScore/> }
    <BestPlace final={game.final}/>
    for notice in saving.notices { <p class="notice" role="alert">{notice}</p> }
  </hgroup>
}

view PracticeScore() {
  score = game.scorecard

  if score.best == 0 { return }

  <p class="score">
    if score.has_all_six() { "All six cleared · " }
    "Best {in_meters(score.best)} · {score.misses.with_noun("miss", "misses")}"
  </p>
}

view Tries() {
  here = game.final.marks.at(game.round)

  <p class="score tries">
    "Final · "
    if not here.is_empty() { "{here} · " }
    if game.final.place() is some(place) {
      "{commentary.ordinal(place)} place"
    } else {
      {commentary.tries_left(game.final)}
    }
  </p>
}

view BarMarker() {
  marker = game.marker else return

  <p
    class="marker"
    class.aside={marker.is_aside}
    class.crowded={not game.has_room_for_marker}
    style.left="{100.0 * F64(marker.across)}%"
  >
    <strong>"Bar {in_meters(game.bar)}"</strong>
    <span>{game.round.rival}</span>
  </p>
}

view Commentary() {
  <div class="commentary">
    <div class="remark {game.remark.mood.name}" role="status">
      <h2>{game.remark.headline}</h2>
      <p>{game.remark.detail}</p>
    </div>
  </div>
}

// The focus goes back to the stadium after a click, or Space would press the same button again.
view Controls() {
  <div class="controls" role="presentation" on.click={Window.focus("stadium")}>
    if not game.is_in_final { <Raising/> }
    <nav aria-label="Controls">
      if game.is_in_final { <FinalButtons/> } else { <PracticeButtons/> }
      <Control aria-label="Sound" aria-pressed={sound.is_on} on.press={sound.toggle()}>
        <Icon name={if sound.is_on { icons.volume_2 } else { icons.volume_x }}/>
      </Control>
    </nav>
  </div>
}

// While it's available, a button keeps a press to itself. Otherwise the press goes on to the
// overlay, and doesn't work the button even if that's available by the time it's let go. One that
// begins while the button is resting does nothing at all.
view Control(
  is_available: Bool = true,
  is_resting: Bool = false,
  on.press,
  children: view(),
  ...button,
) {
  var is_refused = false

  <button
    disabled={not is_available}
    on.pointerdown={
      @is_refused = is_resting or not is_available
      if is_available { event.stop_propagation() }
      if not @is_refused { game.press(event, :available_button) }
    }
    on.click={
      is_by_key = event.click_count == 0
      if is_by_key or not @is_refused { on.press() }
    }
    ...
  >
    children()
  </button>
}

view Raising() {
  <div class="raising">
    if game.scorecard.highest_bar(game.round) is some(highest) {
      is_limit = not game.round.has_pegs_at(highest + rounds.raise_step)
      <p>
        "Highest bar "
        <span>
          {in_meters(highest)} if is_limit { ", the limit" }
        </span>
      </p>
    }
    <Control class="wordy" is_available={game.can_raise} on.press={game.raise()}>"Raise"</Control>
  </div>
}

view PracticeButtons() {
  for round in Round.all {
    <Control
      class="round"
      class.won={game.scorecard.cleared.has(round)}
      aria-label={round.title}
      aria-pressed={round == game.round}
      data-tip="{round.title}: {in_meters(round.bar)}, against {round.rival}"
      on.press={game.choose(round)}
    >
      "{Int(round) + 1}"
    </Control>
  }
  <Control class="wordy" on.press={game.ask_coach()}>"Show me"</Control>
  <Control class="wordy" on.press={game.go_to_final()}>"Final"</Control>
}

view FinalButtons() {
  <Control
    class="wordy"
    is_available={game.can_pass}
    is_resting={game.pass.running}
    on.press={game.pass()}
  >
    "Pass"
  </Control>
  <Control class="wordy" is_available={game.is_between_tries} on.press={game.open_card()}>
    "Card"
  </Control>
  <Control class="wordy" on.press={game.go_to_practice()}>"Practice"</Control>
}

// The top of the gauge is this many millimeters up.
const gauge_height = 125_000.0

fn gauge_percent(height: Int) -> F64 { 100.0 * F64(height) / gauge_height }

view Altimeter() {
  <div class="altimeter" class.shown={game.height > 0} aria-hidden="true">
    <span class="bar-mark" style.bottom="{gauge_percent(game.bar)}%"></span>
    <span class="her-mark" style.bottom="{gauge_percent(game.height)}%">
      {in_meters(game.height)}
    </span>
  </div>
}
