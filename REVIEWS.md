# Reviews

## 2027-01-08, at bf65422
Two small bugs, both in the page. None was found in the jumps, the scores, the raised bars, the places or the saves.

### What I tried
I played the built page in Chromium, on a software GPU, by mouse and keys.
- Raise up to its limit, and jumps that fall short of a raised bar. Space with the focus on each kind of button, and on one that becomes unavailable. Keys while the card is open and after it, double clicks, and a drag that's let go over a button.
- Finals that end in gold and in last place, New final, a weak wave followed at once by another try, and going to another page and back in mid-jump.
- Two tabs. A save that's cut short, has impossible bars, or is replaced and put back. Storage that's full, or blocked.
- Ten small windows with a touch screen, under three sizes of header, with and without the row of keys.
- 700 random presses, drags, waits and resizes, down to one pixel. Nothing panicked or hung.

I didn't try a real GPU or phone, the sound, or killing the browser.

### Bugs
1. **A click on an unavailable button doesn't arch her, and the jump is a miss.**
   - *Input:* Press Final and R, and conduct a good wave. At "Arch now!", click on the greyed-out Pass. Or in Practice, click on the greyed-out Raise, which is where the mouse still is if you pressed Raise and then conducted by keys.
   - *Right answer:* She clears the bar. README.md gives her one press "which a player can make anywhere in the window", and the button has nothing else to do with that click.
   - *What it did:* "A glorious miss! She didn't arch in time", with "Final · X · 2 tries left", or one more miss in Practice. Space at the same moment clears it.
2. **In a short window, the bar's marker hides the athlete.**
   - *Input:* At 568 by 320, with nothing saved, clear Tranquility by keys, and press round 1.
   - *Right answer:* She can be seen on her mat. README.md says that text doesn't hide the action, and this is one of the windows that it's tested in.
   - *What it did:* "Bar 75.0 m, Pip Okafor of Ceres" covers her and the nearest seats while she waits. With a touch screen, the pace light's ring grazes it too. It also covers her with no key pressed, on a touch screen of that size, once the header says "120.0 m, the limit". At 780 by 390 and 390 by 780 she's in sight.

### For the owner to decide
- **A double click on Pass gives up two bars,** from 75 m to 95 m, and a pass can't be taken back. Should the second click count?
- **A save that failed isn't tried again until the next change.** Win a round while storage is full, make room, and reload: the win is gone. The header does say "Scores can't be saved here" all the while.
- **One bad part of a save costs all of it.** With an impossible raised bar, Practice's score and the best place both start afresh, under "Saved scores couldn't be read". The next save moves the old text to the key `everybody-jump.unread`, and the page offers no way back. I only got there by editing the save.

## 2027-01-08, a second look, at b0d2b51
Three more small bugs, all in the page. The code hasn't changed since the review above, so its two are still open.

### What I tried
I played the built page in Chromium, on a software GPU, and looked where that review hadn't.
- The notes that the page plays, with sound on and off. The chime comes on the frame that says "Arch now!".
- Killing the browser after a clearance, losing the GPU in mid-jump and between tries, a cancelled touch, and hiding the tab for ten minutes in mid-jump.
- 10 to 240 frames a second, pixel ratios from 0.5 to 3, and a window 5120 wide. Twenty minutes of ovation, twenty of an idle final and thirty of the coach, on a fast clock. Nothing panicked.
- Which button is under the pointer after Raise, Final and Practice, at widths from 320 to 1000, under three headers. Tooltips, the gauge and the marker on phones, and scrolling a small card by keys.
- Caps Lock, Shift, a held Space, and a Russian keyboard.
- Without the page: Show me at each crater's highest bar, which the coach clears, and 3,000 short strokes, none of which was wrongly told that it came before she was ready.

I didn't try a real GPU, a real phone or another browser, and I didn't listen to the sound.

### Bugs
1. **Raise can jump away between two taps, so that the next tap leaves the crater and drops the raised bar.**
   - *Input:* On a touch screen of 892 by 412, have 105 m cleared in Tranquility, and a best place of 3rd. Press round 1, and then tap Raise six times without moving your finger.
   - *Right answer:* "Tranquility · bar at 105.0 m". The ticket says "I can go on raising it, 5 m at a time", and tapping over and over is the only way back up after a reload.
   - *What it did:* At 100 m, Raise moved to the row below, and round 2 took its place. The sixth tap gave "Copernicus · bar at 88.0 m". No score is lost. It takes a narrow band of widths, which will vary with the font: here 886 to 892 by touch, and 840 with a mouse. From 734 to 742 by touch, it's the stadium that comes under the finger.
2. **A click on a round button's tooltip doesn't arch her, and the jump is a miss.**
   - *Input:* At 1100 by 620, press round 1 and conduct a good wave. Rest the mouse on round 3 until its tooltip shows, and move down onto the tooltip, which stays. Click at "Arch now!".
   - *Right answer:* She clears the bar. README.md says that a press should count anywhere in the window, and the tooltip has nothing to do with a click.
   - *What it did:* "A glorious miss! She didn't arch in time". A click just as timely, lower down, clears it. It's akin to the first bug above, but no button is clicked.
3. **On a small phone, the gauge's height is drawn over the round buttons.**
   - *Input:* On a touch screen of 320 by 568, with a score and a best place in the header, press round 6 and Show me, and watch the top of her jump.
   - *Right answer:* The height and the buttons can both be read.
   - *What it did:* "122.4 m" covers rounds 2, 3 and 4. At 390 by 664 it only grazes them.

### For the owner to decide
- **Skipping a rival with an unsteady tap costs a try.** The page says "Press anywhere to take your turn", and that press also begins a stroke. At 390 by 780, a tap on the stands that slid 10 pixels stirred enough fans for "Final · X · 2 tries left", and so did three taps 6 pixels apart. A slide of 6 pixels was free. Should the press that cuts a rival short stir anyone?
- **Killing the browser can turn a clearance into a miss.** README.md warns that the last minute of saves may be lost, but what's left may be the try as it was saved at its start. I cleared 75 m in the final and killed Chromium 10 seconds later: it came back as "Final · X · 2 tries left". After 70 seconds, the O was kept.
- **The stadium takes strokes while the GPU is lost.** In the final, a drag under "This page needs WebGPU." cost a try once the picture came back. A jump that's in the air waits, as it should.
- **Some keys are taken strictly.** Space with Shift held doesn't arch her, and the R key does nothing on a Russian layout. A Space that's held from before her take-off repeats, and spends her press too soon.
