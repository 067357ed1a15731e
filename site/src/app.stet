// The page: a canvas that fills the window.
import browser
import ./game

view Page() {
  <main class="dark">
    <canvas
      role="img"
      aria-label="A stadium in a lunar crater. Drag from the rim toward the middle to make the fans leap."
      on.mount={game.show_on(element)}
      on.pointerdown={game.press(event)}
      on.pointermove={game.drag(event)}
      on.pointerup={game.lift(event)}
      on.pointercancel={game.lift(event)}
    ></canvas>
    if game.has_gpu == false { <p class="alert no-gpu">"This page needs WebGPU."</p> }
  </main>
}
