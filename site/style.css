@import "stet/look";
@palette { color: #ffc94d; gray: cool }

/* All text is on a plate, which is dark enough to read it by even with pure white behind. */
:root { --gold: #ffc94d; --haze: #c4c8e4; --plate: #090a1ce0; }

html, body { margin: 0; height: 100%; overflow: hidden; background: black; user-select: none; -webkit-user-select: none; }
canvas { position: fixed; inset: 0; width: 100%; height: 100%; touch-action: none; cursor: pointer; outline: none; }
.no-gpu { position: fixed; inset: 40% 1rem auto; width: fit-content; margin: auto; }

/* The clearing is what the header and the footer leave free. The camera keeps the action in it. */
main { height: 100%; display: flex; flex-direction: column; }
#overlay { display: contents; }
#clearing { flex: 1 0 2rem; }

/* Everything but the buttons lets the pointer through to the stadium. */
header, #clearing, footer, .altimeter { position: relative; pointer-events: none; text-shadow: 0 1px 3px black, 0 0 14px black; }
header button { pointer-events: auto; }

header { padding: 1rem min(1.25rem, 4vw) 0; display: flex; flex-wrap: wrap; gap: 0.6rem 1.2rem; justify-content: space-between; align-items: start; }
h1, h2 { margin: 0; color: white; font-weight: 900; font-style: italic; line-height: 1.15; }
h1 { font-size: 1.5rem; text-transform: uppercase; letter-spacing: 0.03em; }
hgroup { margin: -0.3rem -0.6rem; padding: 0.3rem 0.6rem; border-radius: 0.7rem; background: var(--plate); }
hgroup p { margin: 0; color: var(--haze); }
hgroup .notice { color: #ff9c8a; }
p.score { display: flex; gap: 0.3em; align-items: center; color: var(--gold); }

/* A line keeps room for all that it may come to say, or the buttons would move as it changed. */
[data-room-for]::after { content: attr(data-room-for); display: block; height: 0; overflow: hidden; visibility: hidden; white-space: pre; }

/* In a short window, a fourth line would hide the leaping fans. */
@media (height < 34rem) and (width >= 34rem) {
  hgroup { display: grid; grid-template-columns: auto auto; gap: 0; }
  hgroup > * { grid-column: 1 / -1; }
  hgroup > h1 + p { grid-area: 2 / 1; }
  hgroup > p.best-place { grid-area: 2 / 2; margin-left: 0.7em; }
}

/* Raise stands before the other buttons where there's room, and otherwise goes below them. */
.controls { display: flex; flex: 1 1 22rem; flex-wrap: wrap-reverse; gap: 0.3rem 0.6rem; justify-content: end; min-width: 0; max-width: max-content; }
.controls:has(.raising) { margin-left: auto; }
.raising { display: flex; gap: 0.3rem; align-items: center; }
.raising p { margin: 0; padding: 0.1rem 0.6rem; border-radius: 0.6rem; background: var(--plate); color: var(--haze); font-size: 0.8rem; line-height: 1.15; text-align: center; white-space: nowrap; }
.raising span { display: block; color: var(--gold); }

/* On a narrow screen the other buttons squeeze together, and stay on one row. */
nav { display: flex; flex: 1 1 21rem; flex-wrap: nowrap; gap: min(0.3rem, 0.7vw); min-width: 0; max-width: max-content; }
.controls button { flex: 0 1 auto; width: 2.1rem; min-width: 0; height: 2.1rem; min-height: 0; padding: 0; border: 1px solid #ffffff30; border-radius: 2rem; background: var(--plate); color: var(--haze); text-shadow: none; }
.controls button:enabled:hover { border-color: white; }
.controls button:disabled { opacity: 1; border-color: #ffffff14; color: #6d7190; }
.round[aria-pressed="true"] { border: 2px solid white; color: white; }
.controls .wordy { flex: none; width: auto; padding: 0 min(0.8rem, 1.8vw); font-size: min(1em, 3.8vw); }
.round.won { background: var(--gold); color: #241800; }

.marker { position: absolute; top: 0.75rem; translate: -50%; transition: translate 0.3s; display: grid; margin: 0; padding: 0.25em 0.7em; border-radius: 0.6rem; background: var(--plate); color: var(--haze); font-size: 0.8rem; line-height: 1.25; text-align: center; white-space: nowrap; }
.marker strong { color: white; }
.marker::before { content: ""; position: absolute; inset: auto 0 100%; width: 1.1rem; height: 0.7rem; margin: auto; background: #ff4a5a; clip-path: polygon(50% 0, 100% 100%, 0 100%); }
.marker.aside { translate: calc(-100% - 3vw); }

/* It keeps its box, by which the page can tell when there's room again. */
.marker.crowded { visibility: hidden; }

footer { padding: 0 0.5rem 1.2vh; }

/* This keeps room for the tallest remark, so that the picture holds still as they change. */
.commentary {
  --shout: clamp(1.6rem, 6.5vmin, 4rem); --detail: clamp(0.85rem, 2vmin, 1.15rem); --lines: 1;
  min-height: calc(0.9em + var(--shout) * 1.15 + var(--detail) * (0.2 + 1.4 * var(--lines)));
  display: grid; place-items: end center;
}
@media (width < 34rem) { .commentary { --lines: 2; } }

.remark { padding: 0.45em 1.3em; border-radius: 1.1rem; background: var(--plate); text-align: center; }
.remark h2 { font-size: clamp(1.05rem, 3.4vmin, 2rem); }
.remark p { margin: 0.2em 0 0; font-size: var(--detail); line-height: 1.4; color: var(--haze); }
.remark:not(.calm) h2 { font-size: var(--shout); }
.remark.good h2 { color: #8dffa8; }
.remark.bad h2 { color: #ff9c8a; }

dl.shortcuts { display: flex; flex-wrap: wrap; justify-content: center; gap: 0.2rem 1rem; width: fit-content; margin: 0.25rem auto 0; padding: 0.125rem 0.7rem; border-radius: 0.8rem; background: var(--plate); color: var(--haze); font-size: 0.8rem; }
dl.shortcuts > div { display: flex; flex-direction: row-reverse; gap: 0.4em; align-items: center; height: 1.25rem; padding: 0; border: 0; }
kbd.shortcut kbd { border-color: #ffffff60; color: white; font: 700 0.85rem/1.2 var(--font-sans); }

/* A phone's screen has no room for the keys, until one is pressed. */
@media (pointer: coarse) or (width < 45rem) or (height < 30rem) {
  footer:not(.has-keyboard) dl.shortcuts { display: none; }
}

.altimeter { position: fixed; inset: max(24%, 8rem) auto 22% 2rem; border-left: 2px solid #ffffff40; opacity: 0; transition: opacity 0.4s; }
.altimeter.shown { opacity: 1; }
.altimeter span { position: absolute; translate: 0 50%; }
.bar-mark { left: -16px; width: 30px; height: 4px; border-radius: 2px; background: repeating-linear-gradient(90deg, #ff4a5a 0 6px, white 6px 12px); }
.her-mark { left: 0.7rem; padding: 0 0.4rem; border-radius: 0.5rem; background: var(--plate); white-space: nowrap; color: white; font-size: 1.15rem; font-weight: 700; font-variant-numeric: tabular-nums; }
.her-mark::before { content: ""; position: absolute; inset: 0 auto 0 calc(-0.7rem - 6px); margin: auto; width: 10px; height: 10px; border-radius: 50%; background: var(--gold); }

/* The card takes the place of all other text. In a short window, the podium stands beside the marks. */
main:has(.final-card) :is(header, #clearing, footer, .altimeter) { visibility: hidden; }
dialog.final-card { width: min(30rem, 100vw - 1rem); max-width: none; max-height: calc(100dvh - 1rem); margin: auto; padding: 0.9rem min(1rem, 2.5vw); border: 1px solid #ffffff30; border-radius: 1.1rem; background: var(--plate); color: var(--haze); }
dialog.final-card[open] { display: grid; gap: 0.7rem 1rem; grid-template-columns: minmax(0, 1fr); }
dialog.final-card > * { margin: 0; }
dialog.final-card::backdrop { background: none; backdrop-filter: none; }
.final-card .heading { text-align: center; }
.final-card h2 { font-size: 1.35rem; }
.final-card .heading p { margin: 0.2em 0 0; justify-content: center; }
dialog.golden { border-color: var(--gold); box-shadow: 0 0 3rem #ffc94d70; }
.golden h2 { color: var(--gold); }
.golden .gold svg { filter: drop-shadow(0 0 0.7rem var(--gold)); }
.final-card .choices { display: flex; gap: 0.5rem; justify-content: center; }
.final-card .choices button { border-radius: 2rem; }

.final-card .lines { --row-background: transparent; padding: 0; border: 0; background: none; }
.lines table { width: 100%; min-width: 0; font-size: min(0.9rem, 3.2vw); }
.lines th, .lines td { height: 1.65rem; padding: 0 0.25em; background: none; font-size: inherit; text-align: center; white-space: nowrap; }
.lines .marks { width: 10.5%; color: white; }
.lines tr:has(.hers) td { background: #ffc94d26; color: var(--gold); font-weight: 700; }

.podium { display: flex; gap: 2px; justify-content: center; align-items: end; padding: 0; list-style: none; }
.podium li { flex: 0 1 4.4rem; margin: 0; }
.podium svg { display: block; width: 100%; height: 5rem; overflow: visible; stroke-linecap: round; }
.podium circle { fill: var(--metal); stroke: #241800; stroke-width: 0.05; }
.podium p { display: grid; place-content: center; height: var(--step); margin: 0; border-radius: 0.4rem 0.4rem 0 0; background: var(--metal); color: #1a1408; font-size: 0.8rem; line-height: 1.15; text-align: center; }
.podium .gold { --metal: var(--gold); --step: 3.8rem; }
.podium .silver { --metal: #d5dae8; --step: 3rem; order: -1; }
.podium .bronze { --metal: #dd9560; --step: 2.2rem; }

@media (height < 34rem) and (width >= 34rem) {
  dialog.final-card:has(.podium) { width: min(44rem, 100vw - 1rem); grid-template-columns: minmax(0, 2fr) minmax(0, 3.5fr); align-items: center; }
  .final-card:has(.podium) .lines { grid-area: 1 / 2 / 4; }
  .final-card:has(.podium) table { font-size: min(0.9rem, 1.9vw); }
}
