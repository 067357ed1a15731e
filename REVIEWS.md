# Reviews

## 2027-01-08, at bf65422
Two small bugs, both in the page. None was found in the jumps, the scores, the raised bars, the places or the saves.

### What I tried
I played the built page in Chromium, on a software GPU, by mouse and keys.
- Raise up to its limit, and jumps that fall short of a raised bar. Space with the focus on each kind of button, and on one that becomes unavailable. Keys while the card is open and after it, double clicks, and a drag that's let go over a button.
- Finals that end in gold and in last place, New final, a weak wave followed at once by another try, and going to another page and back in mid-jump.
- Two tabs. A save that's cut short, has impossible bars, or is replaced and put back. Storage that's full, or blocked.
- Ten small windows with a touch screen, under three sizes of header, with and without the row of keys.
- 700 random presses, drags, waits and resizes, down to one pixel. Nothing panicked or hung.

I didn't try a real GPU or phone, the sound, or killing the browser.

### Bugs
1. **A click on an unavailable button doesn't arch her, and the jump is a miss.**
   - *Input:* Press Final and R, and conduct a good wave. At "Arch now!", click on the greyed-out Pass. Or in Practice, click on the greyed-out Raise, which is where the mouse still is if you pressed Raise and then conducted by keys.
   - *Right answer:* She clears the bar. README.md gives her one press "which a player can make anywhere in the window", and the button has nothing else to do with that click.
   - *What it did:* "A glorious miss! She didn't arch in time", with "Final · X · 2 tries left", or one more miss in Practice. Space at the same moment clears it.
2. **In a short window, the bar's marker hides the athlete.**
   - *Input:* At 568 by 320, with nothing saved, clear Tranquility by keys, and press round 1.
   - *Right answer:* She can be seen on her mat. README.md says that text doesn't hide the action, and this is one of the windows that it's tested in.
   - *What it did:* "Bar 75.0 m, Pip Okafor of Ceres" covers her and the nearest seats while she waits. With a touch screen, the pace light's ring grazes it too. It also covers her with no key pressed, on a touch screen of that size, once the header says "120.0 m, the limit". At 780 by 390 and 390 by 780 she's in sight.

### For the owner to decide
- **A double click on Pass gives up two bars,** from 75 m to 95 m, and a pass can't be taken back. Should the second click count?
- **A save that failed isn't tried again until the next change.** Win a round while storage is full, make room, and reload: the win is gone. The header does say "Scores can't be saved here" all the while.
- **One bad part of a save costs all of it.** With an impossible raised bar, Practice's score and the best place both start afresh, under "Saved scores couldn't be read". The next save moves the old text to the key `everybody-jump.unread`, and the page offers no way back. I only got there by editing the save.
