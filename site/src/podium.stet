// The medallists on their steps. They're the stadium's own figures, drawn by the page this time.
import shading { Rgb, tanh, vec2 }
import ./athlete
import ./figure { Pose }
import ./places { Athlete, Medal, Placing }
import ./sketch { Sketch, Stroke }

const waving = Pose { shoulder: 1.2, elbow: 0.6, stride: -0.3 }

pub view Podium(placings: List<Placing>) {
  <ol class="podium" aria-label="Podium">
    for placing in placings key placing.athlete.short_name() {
      medal = places.medal_for(placing.place) else continue
      <li class="{medal.name}">
        <Medallist who={placing.athlete} medal={medal}/>
        <p><strong>{placing.athlete.short_name()}</strong> " " {medal.title}</p>
      </li>
    }
  </ol>
}

fn strokes_of(who: Athlete, medal: Medal) -> List<Stroke> {
  var sketch = Sketch()
  pose = if medal == :gold { athlete.cheering } else { waving }
  athlete.posed(who, vec2(0, figure.leg_length), pose).draw(edit sketch)
  sketch.strokes.filter(stroke => stroke.finish != :glowing)
}

// How bright an amount of light is on the screen, in percent.
fn level(light: F32) -> Int { (100.0 * F64(tanh(light)).pow(1.0 / 2.2)).to_int_clamped() }

view Medallist(who: Athlete, medal: Medal) {
  <svg viewBox="-1.6 -4.3 3.2 4.3" preserveAspectRatio="xMidYMax" aria-hidden="true">
    for at, stroke in strokes_of(who, medal) key at {
      color = stroke.color
      <line
        x1={F64(stroke.from.x)}
        y1={-F64(stroke.from.y)}
        x2={F64(stroke.to.x)}
        y2={-F64(stroke.to.y)}
        stroke-width={2.0 * F64(stroke.radius)}
        stroke="rgb({level(color.r)}% {level(color.g)}% {level(color.b)}%)"
      />
    }
    <circle cx="0.2" cy="-2.35" r="0.24"/>
  </svg>
}
