# Everybody Jump

Everybody Jump is a game about the lunar high jump, drawn in the browser by WebGPU. The bar is far too high for your athlete's legs. But the whole stadium rests on one springy floor, and you conduct its hundred thousand fans. Each fan who leaps and lands sends a ripple through the floor toward her. If the ripples reach her together, they fling her over the bar.

## Clear your first bar

Run this in the project's folder, and open http://127.0.0.1:8080 in a browser that has WebGPU.

    stet run

The page opens with a coach conducting, so you can watch a jump first. These words will help.

- The **baton** is the white stick that you move along the stands. Fans leap wherever it passes, and those as far out on the other side join in. A **stroke** lasts from when you put the baton down until you lift it.
- The **pace light** is the gold ring that shows where the baton should be. It waits at the rim, and runs to the middle once you begin. Far seats have to leap first, because their ripples have farther to go.
- A **wave** is all the fans that you stir until the stadium is at rest again. A fan who leaps twice counts once.
- A **try** is one attempt at a bar. In Practice, where you start, you have as many as you like.

Now take a turn, using the keys.

1. Press R to take the baton. The page says "Drag from the rim to the middle".
2. Press Down to put the baton on the light.
3. Hold Right for one second, let go for one second, and hold it for one more. Then press Up to lift the baton.
4. Wait for the fans to land. She takes off by herself, and the page says "She caught 79,860 ripples".
5. When the ring around her turns green and the page says "Arch now!", press Space to arch her back.

The page says "She's over!" and "95.7 m beats Pip Okafor of Ceres." Once she has landed, the header moves on to "Copernicus · bar at 88.0 m" and "Best 95.7 m · 0 misses". Your figures will differ a little with your timing.

With a mouse or a finger, drag from the light to the middle in place of steps 2 and 3, and keep level with the light. A perfect wave brings her all 100,000 ripples, and sends her to 122.5 m.

## The rules

There are two games, Practice and the final, and neither changes the other's score. Both have the same six rounds. Each round has its own crater, its own rival and a usual height for its bar, from 75 m up to 108 m.

### Conducting
- Fans who are in the air can't leap again until they land.
- Some craters are lopsided or uneven. Two have visitors in green, who leap two and a half seconds late. A stroke that begins on or beside them stirs only them and the home fans right under the baton, until it's well past them. So sweep the visitors first, let go, and then follow the light from the rim. By keys, it's safest to press Down again while the light still waits there.
- Down begins a stroke only if the light is showing and no stroke is under way. Left and Right sweep at twice the light's speed, so you keep time by easing off.
- Up lifts a stroke that's made by keys. So do her take-off, a fresh round, the coach, a press of the pointer, opening the final's card and leaving the window. The last two also let go of any arrow that you're holding.
- A row at the foot of the page names the keys. On a phone or in a small window, it appears once you press a key. Tab and Enter work every button.
- If a wave of at least 10,000 fans dies away without launching her, the page says "Not enough to lift her" and gives advice. It tells you if the wave came while she was still busy with her last jump. The advice stays until the next stroke, a fresh round or the coach.
- A stroke that goes on after her take-off belongs to the wave that launched her. One that you hold until the stadium is at rest, and that then stirs more fans, counts as a new stroke.

### Her one press
- She takes off when the ripples under her are at their strongest. To clear the bar, she has to go as high as it, and you have to arch her while her ring is green. The **verdict** comes as she falls back to the bar, or as she turns back below it.
- From her take-off until the verdict, your first click, tap or Space is her one press, even if it's too early. A click or tap counts anywhere but on an available button, so it counts on a greyed-out one too. A right click doesn't count.
- A button does only its own job, and only if it was available when the press began.
- If her jump is under 45 m, the stands stay in view, and a press on them also begins a stroke.
- The game waits while its tab is hidden.

### Practice
- The numbered buttons choose a round, in any order, and R starts the round over. After she clears a usual bar, you move on to the next round. The header shows her best height and her misses, and says "All six cleared" once she has won every round.
- A wave that doesn't launch her isn't a miss. A jump that you leave in mid-air, even by a reload, is scored as it stands: it's a miss unless she's already sure to clear.
- The coach tours the rounds when the page opens, and after half a minute of quiet with the baton lifted. Show me has her play one round and hand it back. Her ring turns green as yours does, and her jumps aren't scored.
- A press on the stadium, or Down, takes the baton from the coach, brings back your own round, and begins a stroke. R and Show me stay in the crater that her tour has reached, unless you have a raised bar waiting.

### Raise
- In Practice, every press of Raise puts this crater's bar up by 5 m and starts the round over. Beside the button is the highest bar that she has cleared in this crater.
- Raise is available once she has cleared this crater's bar at the height shown, or higher, on a jump of your own in Practice. It's unavailable while the coach conducts, and from her take-off until the verdict.
- No bar goes above 122.5 m, since every bar has to be clearable. So the last step is to 118, 119 or 120 m, and once she has cleared it, the page calls it the limit.
- Jumps at a raised bar count toward her best height and her misses. After she clears one, you stay in that crater at that height.
- A raised bar stays up through R and Show me, and waits for you while the coach tours the usual bars. A round button, Final, a reload or another tab's taking over puts it back to its usual height.

### The final
- The Final button begins a final, or returns to your latest one. The coach never steps in. The Practice button takes you back to the round that you left.
- The bars come in order, and a clearance (O) leads to the next. Her final ends after three misses (X) in a row, even at different bars, or when she clears 108 m. The header says how many tries she has left, and at the end it gives her place.
- A try begins once your wave has stirred 10,000 fans, and until then starting over is free. Each try has a fresh stadium and one jump at most. It's a miss if the wave dies away without launching her. If you leave a try by R, by Practice, or by reloading or closing the page, it's scored as it stands.
- Pass (–) gives up a bar, and carries her run of misses on to the next. The last bar can't be passed. For half a second after a pass, another press on Pass does nothing at all.
- Card shows everyone's marks up to the current bar, and the stadium waits while it's open. Pass and Card are unavailable from when a try begins until the next stadium appears.
- Places go by the highest bar cleared, then by fewer misses at that bar, and then by fewer misses up to and including it. Athletes who are still level share the place, and the next place is skipped. With no clearance she's last, with "No height". The first three places earn gold, silver and bronze.
- When her final ends, the card opens by itself, with all the marks, the places and the podium. It first waits four seconds if there's an ovation for gold, or advice on a last wave that died away. After the end, the fans still leap, but she doesn't.
- "New final", on the card, begins again at once. A final that you give up earns no place.

### The rivals
- In the final, each bar's rival jumps first, and clears it by less than 3 m on a real wave. A rival who has begun doesn't jump again in that final. Their marks are the same in every final.
- You can cut a rival short with a press on the stadium, or with Down, R, Pass or Practice. A press of the mouse or a finger does only that, however far you drag it, and the light waits for your next press. Down also begins a stroke.

### What the page shows and remembers
- The camera keeps the action between the header and the commentary. While the bar is above the picture, a marker points to it and gives its height and rival. The marker stands aside for a low jump, and goes away while it would cover her or the light's path.
- No raise or pass moves a button.
- The browser keeps the latest final, your best place and Practice's score, including the highest bar cleared in each crater. A crater that was won before bars could be raised counts as cleared at its usual height. If these can't be read or saved, the header says so, and you can play on.
- With two tabs open, the one that saved last has the game. A tab saves when you press Final, when a try begins in the final, and when a score changes. Any other tab then takes up that save, says so, and goes back to the coach. A try that was under way there is scored as it stood.

## What is proved, and what is only tested

`stet prove` checks the proofs in a few minutes. `stet test` runs the tests, which takes about 20 minutes because many of them play the page in Chromium.

### Proved
These hold for all play in one open page, once a press or a key has reached the game. They don't rule out a panic.

- **Conducting.** The baton leaves nobody seated whom it passes over. A press on the stadium stirs the fans under it, unless it cuts a rival short or is her one press. A lifted baton stays lifted until the next press or Down.
- **Keys.** On your turn, Down begins a stroke just when the rule says. That stroke never outlasts her take-off, the coach's arrival or a press of the pointer. No arrow disturbs a leap or her jump.
- **The fans.** Once a column of fans is stirred, it ignores the baton until they have all landed. Visitors always wait out their delay, and home fans never wait.
- **The ripples.** Only fans who land make ripples. Each starts under them, moves inward, and is caught at most once. Her height is fixed by those that are under her as she takes off, and with none she clears no bar.
- **Gravity.** The fans, the athlete and the falling bar all slow at the same rate. Dust, sparks and confetti follow the same law in the source, though that isn't promised of a GPU's arithmetic.
- **Her one press.** Only your first press in a jump arches her. She clears a bar just when she's as high as it and arched at the top. The picture is given a green ring just while a press would turn a miss into a clearance. On your own jump, the commentary says "Arch now!" at just those times.
- **Weak waves.** A wave is called too weak just when the stadium comes to rest with at least 10,000 fans counted and no take-off, unless her final is over. In the final, that's a miss.
- **Enough ripples.** If they arrive together, the ripples of nine fans in ten are enough for any usual bar, and the whole crowd's for any raised one. The light's timetable stirs every column within three ticks of when it's due.
- **Practice's score.** Each of your jumps in Practice is scored once, at its verdict or as you leave it, and nothing else changes the score. A round is won only by clearing its bar.
- **The coach and the rivals.** They always hand you a stadium at rest, and so does a win. The coach never conducts in the final, presses for you, or steps in unasked while your fans are in the air. A press that cuts a rival short stirs nobody and changes no mark.
- **Raise.** It's available just when the rule says, adds 5 m, and changes no score. Your bar is never more than 5 m above the highest that she has cleared there, and stays up until a round button or Final. The final and the tour have the usual bars, and no bar moves during a jump.
- **Marks.** Every try adds one mark, which is O just if she's high enough and has arched in time. Only Pass and New final otherwise touch her marks, and neither works during a try. Three misses in a row end her final, and the last bar can't be passed.
- **Places.** Of any two athletes, the rule above decides who beats whom. She can't come first without clearing 108 m. Her best place is at least as good as her place in a final that has just ended, and only a try can change it.

One rule is checked at every take-off instead: she never catches more ripples than there are fans.

### Only tested
- **The page** passes on your clicks and keys, shows the results, and ignores a second press on Pass.
- **Saving** survives reloads, older and damaged saves, full storage and two tabs.
- **Every bar can be cleared** from start to finish, by simulated players who follow the light and the ring.
- **A press** finds the fans who are drawn under it. Who else joins in, how the baton moves, and how long the visitors wait are only tested too.
- **She takes off** at the strongest moment, a wave's fans are counted rightly, and the advice fits the wave.
- **The coach steps in** on time, the right round comes next, and your own round comes back.
- **A try** begins at 10,000 fans, the tries left are counted rightly, and a final doesn't end early.
- **Each rival** jumps once and clears their bar. Places and medals are handed out rightly, and a worse final doesn't cost her a best place.
- **The picture** shows what the rules say, with everything in free fall, and the chime comes with the green ring.
- **The layout** keeps text off her, the bar and the light, keeps the buttons still, and fits the card in the window.

Nothing checks how the sound sounds, or that the text is easy to read. The game has only been run on a software GPU.

## Limits
- A press on a greyed-out button lifts a stroke that's made by keys. This is meant to stay as it is.
- In the smallest windows, a full header leaves the stadium very small. This is meant to stay too. The card scrolls there.
- On a narrow phone, the gauge that shows her height can be drawn over the round buttons at the top of a jump.
- A save that fails isn't tried again until the next change, so a reload before then loses it.
- One bad part of a save costs all of it, and both games start afresh.
- A browser that's killed may lose its last minute of saves, so a try that she cleared can come back as a miss.
- Strokes still count while the GPU is lost, and can cost a try.
- Keys are taken strictly. Space with Shift doesn't arch her, R does nothing on a layout such as Russian, and a Space that's held from before her take-off spends her press.
- Some things are only for show. Fans weave sideways as they fly, and the athlete is drawn larger than life. The floor's bend is a smoothed copy of its ripples, so a seat that it lifts meets its fan a little early. The gravity is chosen for its pace, and isn't the Moon's.

## A map of the code
Everything is in site/src. The rules run on the CPU in whole numbers, at 60 ticks a second. They move the fans in 400 columns of 250, and each fan is drawn at the height that the rules give their own seat.

| Subject | Modules, in the order to read them |
|-|-|
| One jump | gravity, crowd, floor, flight, rounds, stadium, crossbar, pace |
| Scores | scorecard for Practice; marks, places and final for the final; record for what's saved |
| Conducting | baton, arrows, review, attempt, coach |
| The game | contest, commentary, music |
| Where things are | crater, camera, deck, seating, effects, world |
| Drawing | scene, sky, moon, fans, dust, sketch, props, springs, lights, uprights, figure, athlete |
| The page | game, saving, sound, podium, card, app |

contest.stet has the game's state and the claims that all of its methods keep. The methods are in contest/, by subject, and contest/specs.stet has the definitions that the claims go by. To follow a press, read `game.press` and then `World.press`.

The page uses Stet's look, icons, tooltips and shortcuts, and the card is Stet's dialog and data table. It leaves out toasts, which would float over the action, so a notice about saving is a line of the header.

### The tests
A rule's tests are in tests/. A file such as raise.tests plays without the page, and raise_page.tests plays in it. To run one file, write `stet test site/src/tests/raise.tests`. A .tests file that's beside a module tests that module's own workings.

| Files in tests/ | What they test |
|-|-|
| pointer, keys | Conducting by mouse or finger, and by keys |
| arch | Her one press, and the green ring |
| weak_wave | The answer to a wave that doesn't launch her |
| winning | That every usual bar can be cleared |
| practice, coach, raise | Practice's score, the coach, and Raise |
| final, pass, rivals, card_page | Tries and marks, Pass, the rivals, and the card |
| marker, layout_page, picture_page | The bar's marker, the text's place in the window, and what's drawn |
| saving_page | Reloads, saves and two tabs |

| Helpers in test_helpers/ | What they do |
|-|-|
| player | Plays a contest without the page |
| hand | Plays a world by what's drawn, as a person would |
| tabs, saves | Open the page, with or without a save, and read what it says |
| gestures | Play the page by mouse, finger and keys |
| pixels | Look at the page's picture |
| twin | Works out where the page draws things, in a window of any size |
| falling | Checks that some heights are a free fall |
