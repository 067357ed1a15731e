// The page's state. It steps the world 60 times a second, and has it drawn.
import browser
import gpu
import graphics
import page
import ./arrows { Arrow }
import ./camera { Clearing }
import ./commentary
import ./contest { Contest }
import ./gravity
import ./music
import ./record { Record }
import ./rounds { Round }
import ./saving
import ./scene
import ./seating
import ./sound
import ./world { Target, World }

const tick_ms = 1000.0 / F64(gravity.ticks_per_second)

// A hidden tab gets no frames, so only this much of a gap between two is made up.
const longest_gap_ms = 6.25 * tick_ms

var world = World(record: saving.on_arrival())
var screen: HTMLCanvasElement? = none
pub var has_gpu: Bool? = none
pub var shows_card = false
pub var has_room_for_marker = false

// Of several fingers, only the latest conducts. Otherwise the baton would sweep between them.
var conducting_pointer = 0

pub live round = @world.contest.stadium.round
pub live bar = @world.contest.stadium.bar
pub live scorecard = @world.contest.scorecard
pub live final = @world.contest.final
pub live record = @world.contest.record_if_left()
pub live is_in_final = @world.contest.is_in_final()
pub live is_between_tries = @world.contest.is_between_tries()
pub live can_pass = @world.contest.can_pass()
pub live can_raise = @world.contest.can_raise()
live has_ended = @is_between_tries and @final.marks.is_over()
pub live height = @world.contest.stadium.flight?.height() else 0
pub live marker = @world.marker()
pub live remark = commentary.remark_on(@world.contest)

pub fn show_on(canvas: HTMLCanvasElement) { @screen = canvas }

// From 0 at the left of the element that hears the event, to 1 at its right.
pub fn across(event: PointerEvent) -> F32 { F32(event.x / max(event.width, 1.0)) }

pub fn press(event: PointerEvent, target: Target) {
  is_main = event.button == 0
  if is_main and target is :stadium(_) { @conducting_pointer = event.id }
  @world.press(target, is_main: is_main)
}

pub fn drag(event: PointerEvent) {
  if event.id == @conducting_pointer { @world.drag(across(event)) }
}

pub fn lift(event: PointerEvent) {
  if event.id == @conducting_pointer { @world.contest.lift() }
}

pub fn press_on_light() { @world.press_on_light() }
pub fn hold(arrow: Arrow, is_held: Bool) { @world.contest.hold(arrow, is_held) }
pub fn lift_keys() { @world.contest.lift_keys() }
pub fn arch() { @world.contest.arch() }
pub fn choose(chosen: Round) { @world.contest.choose(chosen) }
pub fn ask_coach() { @world.contest.ask_coach() }
pub fn start_over() { @world.contest.start_over() }
pub fn raise() { @world.contest.raise() }
pub fn go_to_practice() { @world.contest.go_to_practice() }

// A pass can't be taken back, so this waits out the rest of a double click. It goes by the clock,
// since the game's own time stops for the card and drags on a slow GPU.
pub action pass() {
  skip if running

  @world.contest.pass()
  await sleep(500ms)
}

pub fn go_to_final() {
  saving.count_final_press()
  @world.contest.go_to_final()
}

// Drops what's under way, and carries on from what another tab has saved.
pub fn resume(saved: Record) {
  @world.contest = Contest(record: saved)
  close_card()
}

// The card takes the keys, so one that's let go there may not be reported.
pub fn open_card() {
  @world.contest.lift()
  @world.contest.lose_focus()
  @shows_card = @world.contest.is_between_tries()
}

pub fn close_card() { @shows_card = false }

pub fn new_final() {
  @world.contest.new_final()
  close_card()
}

task present_card {
  run while @has_ended

  // The card would hide the ovation, or the advice on a last wave that has only just died away.
  if @world.contest.is_honored() or @world.contest.baton.attempt is :too_weak(_) { await sleep(4s) }
  open_card()
}

task watch_focus {
  loop {
    await Window.wait_for(["blur"])
    @world.contest.lose_focus()
  }
}

// A browser may take its GPU away, as after a long sleep, and then have none for a while.
task find_gpu {
  loop {
    @has_gpu = await gpu.start()
    if @has_gpu == true {
      await gpu.lost()
      @has_gpu = none
    }

    await sleep(2s)
  }
}

fn tick() {
  // A rival's jump waits for the card that would hide it.
  if @shows_card and not @has_ended { return }
  @world.step()
  if sound.is_on {
    for note in music.notes_for(@world.contest.stadium) { sound.play(note) }
    if @world.contest.is_honored() and @world.contest.round_age == 1 {
      for note in music.fanfare() { sound.play(note) }
    }
  }
}

fn measure_clearing() -> Clearing? {
  (window, band) = (try page.rect("#stadium"), try page.rect("#clearing"))
  if window.height == 0.0 { return none }
  Clearing { top: F32(band.y / window.height), bottom: F32((band.y + band.height) / window.height) }
}

fn does_marker_fit() -> Bool {
  (some(window), some(box)) = (page.rect("#stadium"), page.rect(".marker")) else return false
  (left, right) = (box.x / window.width, (box.x + box.width) / window.width)
  @world.has_room_for_marker(F32(left), F32(right), F32((box.y + box.height) / window.height))
}

task play {
  run while @has_gpu == true and @screen is some(canvas)

  everyone = seating.everyone()
  var last_frame = await Window.next_frame(), unspent = tick_ms / 4.0
  loop {
    now = await Window.next_frame()
    unspent = min(unspent + now - last_frame, longest_gap_ms)
    last_frame = now
    graphics.resize_to_display(canvas)
    @world.resize(canvas.width, canvas.height)
    if measure_clearing() is some(clearing) { @world.frame_in(clearing) }
    while unspent >= tick_ms {
      tick()
      unspent -= tick_ms
    }

    scene.draw(@world, everyone, canvas)

    // These ticks may have moved the marker, and it has to be judged before they're seen.
    await next_draw()
    @has_room_for_marker = does_marker_fit()
  }
}
