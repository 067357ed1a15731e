# Everybody Jump

The lunar high jump final, drawn in the browser by WebGPU. You conduct a hundred thousand fans, whose landings send ripples through the stadium's sprung floor and fling your athlete over the bar.

    stet run    # serves it at http://127.0.0.1:8080
    stet test
    stet prove

## Playing
- **Drag from the rim to the middle,** keeping pace with the gold light. Fans leap wherever you sweep, and those as far out on the other side join in.
- **Or conduct by keys.** Down puts the baton on the light, if one shows and no stroke is under way. Left and Right sweep at twice the light's speed, so keep time by easing off. Up lifts the baton, and so do her take-off, a fresh round, the coach, a press of the pointer, and leaving the window. A row under the commentary names the keys. On a phone or in a small window, it appears once a key is pressed.
- She takes off by herself, at the top of the swell. **Click, tap or press Space** while the ring around her is green, to arch her back. You get one press. From her take-off until its verdict, a click or tap anywhere but on an available button is that press, early or not. An available button does only its own job, and only if it was available as the press began.
- A wave that stirs at least 10,000 fans, and dies away with no take-off, gets "Not enough to lift her" and some advice. That stays until the next stroke, a fresh round or the coach. It's a miss in the final, but not in Practice.
  - A wave is all that's stirred until the stadium is at rest, and a fan who leaps twice counts once. A stroke that goes on after her take-off belongs to the wave that launched her. One that's held until the stadium is at rest, and then stirs more fans, counts as the next stroke.
  - A wave that was strong enough, but came while she was busy with her last jump, is told that.
- There are six bars, each with a rival. Later craters are lopsided or uneven, and two have visitors in green, who jump two and a half seconds late. A stroke that begins on them, or just beside them, cues only them and the home fans that it passes right over, until it's well past them. So sweep them first, let go, and then follow the light from the rim. By keys, it's safest to press Down while the light still waits there.

There are two games, and neither changes the other's score. Tab and Enter work every button.

### Practice
- The page opens on Practice. Try each bar as often as you like, in any order, until it says "All six cleared". R starts a round over. A jump that's left in mid-air, even by a reload, is scored as it stands, so it's a miss unless she's already sure to clear.
- A coach conducts when the page opens, after half a minute of quiet with the baton lifted, and when you press Show me. Her jumps aren't scored. Her ring turns green as yours does, to show when to press.
- **Raise** puts this crater's bar up by 5 m at every press, however quick, and starts the round over. It's unavailable until she has cleared the bar here at the height shown, or higher, on a jump of your own in Practice. It's also unavailable while the coach conducts, and from her take-off until its verdict. Beside it is the highest bar that she has cleared in the crater that's showing.
  - **No bar goes above 122.5 m,** which is as high as all the fans together can send her, since every bar has to be clearable. So the last step is to 118, 119 or 120 m, and once she has cleared that, the page calls it the limit.
  - Jumps at a raised bar count toward Best and misses. After she clears one, you stay in that crater at that height. After a usual bar, you move on.
  - R and Show me keep a raised bar. The coach's tour uses the usual bars, and taking the baton brings yours back. So do R and Show me, wherever the tour has got to, though with no bar raised they stay in the crater that's showing.
  - A round button, Final, a reload or another tab's taking over puts the bar back to its usual height.

### The final
Final begins one, or returns to the latest. The coach never steps in, and Practice goes back to the round that you left.
- **The bars come in order.** A clearance (O) leads to the next. Three misses (X) in a row end the final, even at different bars, and so does clearing 108 m. Pass (–) gives up a bar, and carries her run of misses along. For half a second after a pass, another press on Pass does nothing at all. There's no passing the last bar. The header says how many tries she has left, and once her final has ended, her place.
- **A try begins** once your wave has stirred 10,000 fans, and until then starting over is free. If that wave dies without launching her, it's a miss. Each try has a fresh stadium, and one jump at most. Pass and Card are unavailable from when a try begins until the next stadium appears.
- **Leaving a try,** by R, Practice, or reloading or closing the page, scores it as it stands: a miss, unless she's already sure to clear.
- **Each bar's rival clears it first,** by less than 3 m, on a real wave that stops once it has stirred enough fans. A press, Down or R cuts that short, and so do Pass and Practice. A press of the mouse or a finger does only that, however far it's dragged, and the light waits for the next. Down begins a stroke too. A rival who has begun doesn't jump again in that final. Their marks are the same in every final.
- **Places** go by the highest bar cleared, then by fewer misses at that bar, then by fewer misses up to and including it. Athletes who are still level share the place, and the next is skipped. With no clearance she's last, with "No height". Places one to three earn gold, silver and bronze.
- **Card** shows everyone's marks up to the current bar, and the stadium waits while it's open. When her final ends it opens by itself, with all the marks, the places and the podium. It waits four seconds for the ovation that gold gets, or for the advice on a last wave that died away. After that the fans still leap, but she doesn't. "New final" begins again at once, and a final that's given up earns no place.

### What's remembered
- This browser keeps the latest final, your best place and Practice's score, with the highest bar that she has cleared in each crater. A crater that was won before bars could be raised counts as cleared at its usual height. If they can't be read or saved, the header says so, and you can play on.
- **With two tabs open, the one that saved last has the game.** A tab saves when you press Final, and whenever a try begins or a score changes. Any other tab then takes up what it saved, says so, and goes back to the coach in Practice. A try that was under way there is scored as it stood.

### Limits
- A press on a greyed-out button lifts a stroke that's made by keys. That stays as it is.
- In the smallest windows, a full header leaves the stadium very small. That stays as it is too.
- On a narrow phone, the gauge's height can be drawn over the round buttons at the top of a jump.
- A save that fails isn't tried again until the next change, so a reload before then loses it.
- One bad part of a save costs all of it, and both games start afresh.
- A browser that's killed may lose its last minute of saves, so a try that she cleared can come back as a miss.
- Strokes still count while the GPU is lost, and can cost a try.
- Keys are taken strictly. Space with Shift doesn't arch her, R does nothing on a layout such as Russian, and a Space that's held from before her take-off spends her press.

## The rules that it keeps
They're kept in whole numbers, on the CPU. The fans take their cues in 400 columns of 250, and each fan is drawn at the height that the rules give their own seat.

The proofs are about play in one open page, and they don't rule out a panic. Passing on your clicks and keys, showing the results, and saving them are only tested. So are a reload and another tab's taking over. Each of those replaces the game with what was saved, and lowers a raised bar.

**Wherever you sweep, they leap.**
- *Proved:* The baton leaves no column seated that it passes over. A press stirs the column under it, unless it cuts a rival short, or she's on an undecided jump and still has her press.
- *Only tested:* That this is the column that's drawn there, that the baton follows a drag, and who else joins in.

**Cutting a rival short with the mouse or a finger never begins a try.**
- *Proved:* That press leaves the stadium at rest, her marks as they were, and the baton lifted. The baton then stays lifted until the next press or Down, and no drag stirs anybody.
- *Only tested:* That the stadium then stays at rest as time passes, with the light waiting.

**Keys conduct under a pointer's rules.**
- *Proved:* On a player's turn, Down begins a stroke on the light just when one shows and no stroke is under way, and otherwise changes nothing. If Down takes the baton from the coach or a rival, none of their ripples are left, nor their jump. The keys leave nobody seated under the baton's path. No arrow puts a ripple in the floor itself, disturbs a leap, or touches a player's jump. The keys' stroke never outlasts her take-off or the coach's arrival.
- *Only tested:* The baton's speed, that it stops just beyond each rim and inside the window, and the other things that lift it.

**A weak wave is answered.**
- *Proved:* Without a take-off, Practice's score doesn't change. A wave is called too weak just when the stadium comes to rest with at least 10,000 fans counted and no take-off, unless her final is over. In the final, that's marked as a miss.
- *Only tested:* Counting the fans, how long the answer stays, and its advice.

**Her extra height comes from ripples that reach her.**
- *Proved:* A ripple is made by just the fans who touch down. It starts under their column, and moves one cell inward at each tick. Every ripple is in the floor, has died away in the middle, or was caught by her, once. She takes off with just what's in the middle, and that fixes her height: neither a later ripple nor her arch adds to it. With no ripples she has only her legs, which clear no bar. A rival jumps by the same rules, in a stadium that begins at rest, and she gets one at rest after them.
- *Only tested:* That she does take off, and waits for the top of the swell. That each rival jumps once, in their own suit, and clears their bar by less than 3 m.
- *Checked at run time:* That she never catches more ripples than there are fans.

**Fans in flight can't jump again, and visitors jump late.**
- *Proved:* Once a column has had its cue, it ignores any other until all of its fans are down. Visitors always wait out their delay, and home fans never wait. This is about one stadium: a new round, a new try in the final, or a change of conductor, begins a fresh one with everyone seated.
- *Only tested:* How long the delay is.

**One gravity, dust included.**
- *Proved:* Each fan, the athlete and the falling bar slow by the same amount at each tick in the air. Dust, sparks and confetti keep the same time as the game.
- *Proved of the source, but not promised of a GPU's floats:* A grain of any kind is at the height that the same law gives for its speed and age.
- *Only tested:* That they're drawn that way. Tests follow fans, the athlete, the bar and each kind of grain through the code that places them in the picture, on the CPU, and measure their fall at every tick. Fans are followed over a bending floor too.

**One press, and the ring says when.** On a jump of your own, your first press counts wherever it lands, unless that's on an available button.
- *Proved:* Your first press in each jump arches her, wherever on the stadium it lands, and no later one counts. A jump is judged a clearance just when she's as high as the bar, and arched at the top. The picture is given a green ring just while a press would turn a miss into a clearance. On the coach's or a rival's jump, the ring is for their press, since yours takes the baton. The commentary says "Arch now!" just while the ring is green on a jump of your own.
- *Also proved:* A press that the page passes on from off the stadium is her one press from her take-off until its verdict, and at other times neither arches nor stirs anybody.
- *Only tested:* That the page passes on a press from its text, a tooltip or a greyed-out button, and none from an available button. That the ring is around her and reaches the screen, and that the chime comes with it.

**Every bar can be cleared.**
- *Proved:* If they arrive together, the ripples of nine fans in ten are enough for any usual bar, and those of the whole crowd for any raised one. The timetable that the pace light follows cues every column within three ticks of when it's due.
- *Only tested:* Clearing them from start to finish. A simulated player follows the light and the ring as they're drawn, by presses, drags and lifts, with two strokes where there are visitors. They win all six in a row, even with a thumb that strays two meters on a phone. They also win in generated windows, and after random play. Another wins all six by keys alone. A steady pointer clears every raised bar, and keys clear each crater's highest. In the page itself, a pointer wins the first and last rounds, and keys win the last.

**Practice's score is the player's own.**
- *Proved:* Nothing is scored while the coach conducts. A player's jump in Practice is scored once, as its verdict is seen or as they abandon it, and the score changes at no other time, nor in the final. After the coach, and after a win's celebration, the player gets a stadium with everyone seated, a still floor and no jump under way.
- *Also proved:* The coach neither conducts nor presses during a player's try, and never steps in unasked while their fans are in the air. Time alone never ends a jump before its verdict. A round is won only by clearing its bar, and "All six cleared" takes all six.
- *Only tested:* When else the coach steps in, and which round comes next.

**A raised bar is earned, and she's judged by the bar that she took off for.**
- *Proved:* The bar doesn't move as she takes off, or while that flight lasts, and both the verdict and Practice's score go by it. The player's bar is never more than 5 m above the highest that she has cleared in that crater, and is the usual one if she has cleared none. That highest bar moves only with a higher clearance there that's scored in Practice. Only Raise raises a bar, and it then stays up, or waits for the coach's tour, until a round button or Final. The final and the tour have the usual bars.
- *Also proved:* Raise is available just when the rule above says. It then gives a stadium at rest with the bar 5 m higher, and changes no score.
- *Only tested:* That the bar is drawn at that height, and that the header, marker, gauge and commentary give it.

**Every try gets one mark, which never changes.**
- *Proved:* However a try ends, it adds one mark, at the bar where it was made. That's O just if she's high enough and has arched in time. Nothing else touches her marks but Pass, which adds its own, and New final, and neither works during a try. Every jump of hers in the final is a try, and a stadium has one at most. The marks and score that are made ready for saving are just those that leaving for Practice would give.
- *Also proved:* Three misses with no clearance among them end her final, and then nobody is in the air on an undecided jump. The last bar can't be passed. The coach never conducts in the final.
- *Only tested:* That a try begins at 10,000 fans, which a simulated steward counts through generated play. That a final doesn't end sooner than it should, which bar comes next, and how many tries she has left. That a double click on Pass is one pass, through drawn runs of presses by mouse, finger and keys.

**Places follow from the marks alone.**
- *Proved:* Of any two athletes, which one beats the other is just as the rule above says. She can't come first without clearing 108 m. Once her final has ended, her best place is at least as good as her place in it. Only a try can change her best place, so New final doesn't.
- *Only tested:* Turning who beats whom into places and medals, shared or not. The rivals' marks, and that a try never costs her a best place from an earlier final. Every final that can be played is compared with a second way of judging. Page tests read back the card, the medals and the podium.

**Remembering is only tested,** in the page: reloads during a try and a jump in Practice, nonsense and impossible marks in place of a save, a score from before bars could be raised, full storage, and two tabs.

**The bar's marker never hides her or the pace light.** The page measures it at every frame, and leaves it out while it would cover her, or any of the light's path. The header still gives the height.
- *Only tested:* In the page, with her on her mat in 80 drawn windows and craters, and at every frame of four jumps in short windows. Without the page, against what's drawn of her and the light, through generated waves and windows.

**Text doesn't hide the action.** The page measures the *clearing* between its header and its commentary, and the camera frames things in that.
- *Only tested:* The pace light's ring is in the window and clear of all text and buttons, along its whole path, in every crater and six windows. On a jump that reaches the bar, she and the bar are in the clearing from when the ring is due to turn green until the verdict. While the bar is on its pegs above the clearing, a marker points to it, with its height and rival, if there's room. The marker stands aside for a jump that's too low for the camera to follow. The buttons share one row in both games, but for Raise, which goes below them where there's no room. Raise can be tapped, and hides neither the light nor a jump at 85 m, in five windows. No raise or pass moves a button, since the header keeps room for every crater and height. That's tested for each of them in three windows, and for one raised bar at every fifth width from 320 to 1100. The light is clear in the final too, and its whole card fits, in three windows. In a still smaller one, the card scrolls.
- *Only looked at:* All text is on dark plates, so that it can be read over anything.

**The page is only tested.** Its tests run the shaders, and look for the Earth, the fans, the visitors, the ripples, the lights, the baton, the athlete, the ring, the bar, the rival, sparks and dust. They also read what it says. Other tests check when confetti is fired, and compare the advice after a low jump with the ripples that missed her. Nothing checks how the sound sounds, and it has only been run on a software GPU.

**Only for show.** Fans weave sideways as they fly, which curls the sheets. The floor's drawn bend is a smoothed copy of its ripples, and a seat that it lifts meets its fan a few ticks early. The athlete is drawn larger than life, and the gravity is chosen for its pace, and isn't the Moon's real figure.

## The code
It's in site/src.

| Part | Modules, in the order to read them |
|-|-|
| The rules | gravity, crowd, floor, flight, rounds, stadium, crossbar, pace, scorecard |
| The final | marks, places, final |
| The game | baton, arrows, review, attempt, coach, record, contest, commentary, music |
| Where things are | crater, camera, deck, seating, effects, world |
| Drawing | scene, sky, moon, fans, dust, sketch, props, springs, lights, uprights, figure, athlete |
| The page | game, saving, sound, podium, card, app |

The page uses Stet's look, icons, tooltips and shortcuts, whose sheet is the row of keys. The card is its dialog and data table. It leaves out toasts, which would float over the action, so a notice about saving is a line of the header.
