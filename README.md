# Everybody Jump

The lunar high jump final, drawn in the browser by WebGPU. You conduct a hundred thousand fans, whose landings send ripples through the stadium's sprung floor and fling your athlete over the bar.

    stet run    # serves it at http://127.0.0.1:8080
    stet test
    stet prove

## Playing
- **Drag from the rim to the middle,** keeping pace with the gold light. Fans leap wherever you sweep, and those as far out on the other side join in.
- She takes off by herself, at the top of the swell. **Click, tap or press Space** while the ring around her is green, to arch her back. You get one press.
- There are six bars, each with a rival. Later craters are lopsided or uneven, and two have visitors in green, who jump two and a half seconds late. A stroke that begins on them cues them alone, so sweep them first, let go, and then sweep from the rim.
- Try each bar as often as you like, in any order. Clear all six for the gold medal. R starts a round over. The score lasts until the page is reloaded.
- A coach conducts when the page opens, after half a minute of quiet, and when you press Show me. Her jumps aren't scored.

## The rules that it keeps
They're kept in whole numbers, on the CPU. The fans take their cues in 400 columns of 250, and each fan is drawn at the height that the rules give their own seat.

**Proved**
- *Her extra height comes from ripples that reach her.* A ripple starts under the column that landed, and moves one cell inward at each tick. Every ripple is in the floor, has died away in the middle, or was caught by her, once. She takes off with just what's in the middle, and that fixes her height: neither a later ripple nor her arch adds to it. With no ripples she has only her legs, which clear no bar.
- *Fans in flight can't jump again.* No cue disturbs a column that has had one, and a column isn't free until all of its fans are down.
- *One gravity.* Under the law in gravity.stet, every throw slows by the same amount at each tick.
- *One press.* Only her first arch counts. A jump is judged a clearance just when she's as high as the bar, and arched at the top.
- *No bar is out of reach.* The ripples of nine fans in ten are enough for any of them. Following the pace light cues every column within three ticks of when it's due.

**Only tested**
- That every bar can be cleared from start to finish. Tests play all six with one baton, both exactly and with a hand that drifts by a sixth of a second.
- That the landings which make ripples are just the fans who touch down, which is checked for every seat at every tick of a leap.
- That dust flies as a fan does. The fans, the athlete, the dust and the falling bar all call the one law, but no claim says so.
- What the page shows and says. Its tests run the shaders, and look for the Earth, the fans, the visitors, the ripples, the lights, the athlete, the ring, the bar, the rival, sparks and dust. Nothing checks the confetti or how the sound sounds, and it has only been run on a software GPU.

**Only for show.** Fans weave sideways as they fly, which curls the sheets. The floor's drawn bend is a smoothed copy of its ripples. The athlete is drawn larger than life, and the gravity is chosen for its pace, and isn't the Moon's real figure.

## The code
It's in site/src.

| Part | Modules, in the order to read them |
|-|-|
| The rules | gravity, crowd, floor, flight, rounds, stadium, pace, scorecard |
| The game | baton, review, coach, contest, commentary, music |
| Where things are | crater, camera, deck, seating, effects, world |
| Drawing | scene, sky, moon, fans, dust, sketch, props, springs, lights, uprights, figure, athlete |
| The page | game, sound, app |

The page uses Stet's look, icons, tooltips and shortcuts. It leaves out the dialog, since the commentary teaches the game without stopping it.
