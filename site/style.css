@import "stet/look";

@palette { color: #ffc213; gray: warm }

:root {
  --night: #14302e;
  --yolk: #ffc213;
  --tomato: #d93a2b;
  --paper: #fffaf0;
  --ink: #4a2410;
  --chalk: #fff7e6;
  --radius: 10px;
  --font-sans: ui-rounded, system-ui, sans-serif;
}

/* The stall: a striped awning with a scalloped edge, and a lamp's glow on a painted wall. */

body { background: var(--night) }

.stall {
  min-height: 100dvh;
  color: var(--chalk);
  background: radial-gradient(90% 70% at 50% 0, #2c5f55, var(--night));
}

.stall::before {
  content: "";
  display: block;
  height: 26px;
  background: repeating-linear-gradient(90deg, var(--tomato) 0 40px, var(--yolk) 0 80px, #1d1a17 0 120px);
  mask: linear-gradient(#000 0 0) top / 100% 12px no-repeat,
    radial-gradient(20px 14px at 50% 12px, #000 96%, #0000) 0 0 / 40px 26px;
}

/* The slices and the board share the height that the other parts leave, so that all are in view
   together. The other parts' heights are measured, and these lines don't set them. If the tray or the
   sign grows, raise its height here and under each @media that has it, and run fit.tests. */
.sign, main {
  --awning-height: 26px;
  --sign-height: 48px;
  --words-height: 64px; /* All of the ticket but its slices. */
  --tray-height: 60px;
  --gaps-height: 36px; /* Above the board, above the tray and below it. */
  --leeway: 28px; /* For a request or a verdict that takes another line. */
  --fixed-height: calc(
    var(--awning-height) + var(--sign-height) + var(--words-height) + var(--tray-height)
      + var(--gaps-height) + var(--leeway)
  );
  --spare-height: max(100dvh - var(--fixed-height), 330px);

  /* The board is 720 steps by 252, as art/board_art.stet has it. */
  --board-ratio: 2.857;

  /* The board gets 0.686 of the spare height, which times its ratio is 1.96. The slices get 0.31, and
     are three squares in a row. Those two shares mustn't add up to more than 1. */
  --board-width: calc(var(--spare-height) * 1.96);
  --slices-width: calc(var(--spare-height) * 0.93);

  /* This keeps the tray to one row, so raise it if the tray gets another button. */
  --least-width: 1040px;

  width: min(100% - 24px, clamp(var(--least-width), var(--board-width), 1400px));
  margin-inline: auto;
}

/* Buttons are larger on a touch screen, so the sign is taller, and the tray needs more width to keep
   to one row. */
@media (pointer: coarse) {
  .sign, main { --sign-height: 60px; --least-width: 1256px }
}

.sign {
  display: flex;
  align-items: center;
  gap: 8px;
  padding-block: 6px 10px;
}

.sign h1 {
  margin: 0 auto 0 0;
  color: var(--yolk);
  font-size: clamp(1rem, 2.6vw, 1.6rem);
  font-weight: 900;
  line-height: 1.05;
  text-shadow: 2px 2px 0 #8f1d14;
  text-transform: uppercase;
}

main {
  display: grid;
  grid-template-columns: repeat(2, minmax(0, 1fr));
  gap: 12px;
  padding: 0 0 12px;
}

canvas { display: block; width: 100%; height: auto }

/* The day's number, takings and queue, in the sign. */

.day-bar { display: flex; flex: none; align-items: center; gap: 12px; margin-right: 12px }
.day-bar h2 { margin: 0; font-size: 1.1rem; font-weight: 900; white-space: nowrap }
.takings { display: grid; margin: 0; font-size: 0.9rem; line-height: 1.1 }
.takings strong, .pay { color: var(--yolk); font-weight: 800 }
.takings small { color: inherit; font-size: 0.75rem; opacity: 0.75 }

.queue { display: flex; gap: 3px; width: 129px; margin: 0; padding: 0; list-style: none }
.queue li { display: flex; margin: 0 }
.queue .portrait { width: 30px; height: 30px }

.in-day .sign h1 { font-size: clamp(1rem, 1.6vw, 1.3rem) }

/* The order's ticket, and the slate beside it. */

.ticket, .slate {
  display: grid;
  grid-template-rows: 1fr auto;
  padding: 10px 14px 4px;
  border-radius: 6px;
  box-shadow: 0 4px 12px #0006;
}

.ticket { color: var(--ink); background: var(--paper) }
.slate { background: #232826; box-shadow: inset 0 0 0 4px #7d4a24, 0 4px 12px #0006 }

:is(.ticket, .slate) header { display: flex; align-items: start; gap: 10px }
:is(.ticket, .slate) header div { flex: 1 }
:is(.ticket, .slate) h2 { margin: 0; font-size: 1.05rem; font-weight: 800 }
:is(.ticket, .slate) p { margin: 0; font-size: 0.85rem; line-height: 1.3 }

:is(.ticket, .slate) h2 small { color: inherit; font-size: 0.85rem; font-weight: 400 }
.portrait { flex: none; width: 50px; height: 50px; border-radius: 50% }

.ticket.own { grid-template-rows: none; align-content: center; gap: 10px; padding: 14px 22px }
.ticket.own p { font-size: 0.95rem; line-height: 1.4 }
.own .share { display: flex; align-items: center; gap: 8px; min-height: 36px }
.own input { flex: 1; min-width: 0; border-color: #c99650; color: var(--ink); background: white }

.by-feel { display: grid; place-items: center; aspect-ratio: 3.05; text-align: center; opacity: 0.7 }

.slate header { position: relative }
.slate label { position: absolute; top: 0; right: 0 }

.slices, .by-feel { width: min(100%, var(--slices-width)); justify-self: center }
.slices { display: grid; grid-template-columns: repeat(3, minmax(0, 1fr)); gap: 4px }
.slices figure { position: relative; margin: 0 }
.slices figcaption { position: absolute; bottom: 4px; left: 0; margin: 0; color: inherit; font-weight: 800 }

/* The wooden board. */

.board {
  position: relative;
  grid-column: 1 / -1;
  justify-self: center;
  width: min(100%, var(--board-width));
  border-radius: 18px;
  background:
    repeating-linear-gradient(179.4deg, #0000 0 9px, #3a1a0614 10px 11px, #0000 12px 23px, #ffd9a00d 24px 27px),
    linear-gradient(100deg, #7d4a24, #96602f 45%, #7a4520);
  box-shadow: inset 0 2px 0 #ffffff2b, 0 5px 0 #4d2810, 0 10px 16px #0007;
}

.board canvas { touch-action: none; user-select: none }

.invitation {
  position: absolute;
  inset: 23% 10% 51%;
  display: grid;
  place-content: center;
  margin: 0;
  color: var(--ink);
  font-size: clamp(0.6rem, 1.4vw, 1.05rem);
  line-height: 1.3;
  text-align: center;
  pointer-events: none;
}

.invitation strong { font-size: 1.4em }

.full, .refusal {
  position: absolute;
  right: 3%;
  bottom: -6px;
  margin: 0;
  padding: 0 0.8em;
  border-radius: 1em;
  background: var(--ink);
  font-size: 0.8rem;
  pointer-events: none;
}

.refusal { right: 0; padding-block: 0.2em; background: #a82a1e; font-size: clamp(0.7rem, 1.6vw, 1rem) }

.over-body { cursor: grab }
.over-body:active { cursor: grabbing }
.over-end { cursor: move }
.over-side { cursor: ew-resize }

/* The tray of bowls and tools. */

.tray {
  grid-column: 1 / -1;
  display: flex;
  flex-wrap: wrap;
  align-items: center;
  justify-content: space-between;
  gap: 10px 14px;
  padding-top: 4px;
}

.bowls { display: flex; gap: 4px }

.bowl {
  display: flex;
  align-items: center;
  gap: 8px;
  width: auto;
  padding: 3px 8px 3px 3px;
  border-radius: 30px;
  font-weight: 700;
  line-height: 1.15;
  cursor: grab;
  touch-action: none;
}

.bowl canvas {
  flex: none;
  width: 50px;
  border: 4px solid #f2f0e8;
  border-radius: 50%;
  box-shadow: 0 0 0 2px #2b62b0, 0 3px 6px #0008;
}

.bowl small { display: block; color: inherit; font-weight: 400; opacity: 0.75 }
.bowl:disabled { opacity: 0.4 }
.sold .bowl { cursor: auto; touch-action: auto }

/* The grams have a fixed width, so that a bowl stays under the finger as they change. */
.bowl .grams { width: 3.4rem; font-size: 0.8rem; font-weight: 700; opacity: 1 }
.bowl .is-short { color: #ff9c8f }

.tools { display: flex; border-radius: var(--radius); background: #0b1f1dcc }
.tools button { border: 0; background: none; box-shadow: none }
.tools .priced { gap: 2px; width: auto; aspect-ratio: auto; padding-inline: 8px; font-size: 0.8rem; font-weight: 700 }
.tools button:hover { background: #ffffff1f }
.tools button[aria-disabled=true] { background: none; opacity: 0.3 }

.total { margin: 0 6px; color: var(--yolk); font-weight: 800; white-space: nowrap }
.sign button { background: #ffffff24 }
.sign button:hover { background: #ffffff38 }

.tray { min-height: 60px }
.tray > button { height: 46px; padding-inline: 18px; font-size: 1rem; font-weight: 800 }

/* The verdict. Skip is away from "Roll it!", so that a double click doesn't skip the show. */

.serving { justify-content: start }
.serving p { margin: 0 }
.tray > button:not(.primary) { background: #ffffff24 }

.verdict { display: flex; flex: 1 1 18rem; align-items: center; gap: 14px }
.verdict p { display: grid; margin: 0; line-height: 1.25 }
.verdict strong { font-size: 1.25rem }
.verdict .stars { font-size: 2.4rem }

.stars { display: inline-flex; color: #ffffff30; line-height: 1 }
.stars .earned { color: var(--yolk) }

.verdict .earned { animation: pop 0.4s backwards }
.verdict .earned:nth-child(2) { animation-delay: 0.15s }
.verdict .earned:nth-child(3) { animation-delay: 0.3s }

@keyframes pop {
  from { scale: 0 }
  70% { scale: 1.35 }
}

@media (prefers-reduced-motion) {
  .verdict .earned { animation: none }
}

.scores {
  position: absolute;
  inset: auto 0 -2px;
  display: grid;
  grid-template-columns: repeat(3, 1fr);
  justify-items: center;
  margin: 0;
  padding: 0;
  list-style: none;
}

.scores li { margin: 0 }

.scores span {
  display: block;
  padding: 0.15em 0.8em;
  border: 2px solid var(--chalk);
  border-radius: 1em;
  background: #a82a1e;
  font-size: clamp(0.7rem, 1.5vw, 1.1rem);
  font-weight: 800;
}

.scores .is-good { background: #2f7420 }

/* The receipt. */

.receipt {
  grid-column: 1 / -1;
  justify-self: center;
  width: min(100%, 44rem);
  padding: 14px 20px;
  border-radius: 6px;
  outline: none;
  color: var(--ink);
  background: var(--paper);
  box-shadow: 0 4px 12px #0006;
}

.receipt h2 { margin: 0 0 8px; font-weight: 800 }
.receipt small { display: block; color: inherit }
.receipt canvas { width: 80px }
.receipt .stars { color: #4a241030; font-size: 1.2rem }
.receipt .stars .earned { color: #c77700 }
.receipt footer { display: flex; flex-wrap: wrap; align-items: center; justify-content: space-between; gap: 10px; margin-top: 12px }
.receipt footer button { height: 46px; padding-inline: 18px; font-size: 1rem; font-weight: 800 }
.sum { display: grid; margin: 0 }
.sum strong { font-size: 1.25rem }
.sum .amount { white-space: nowrap }

/* Dialogs. */

dialog { border-color: #ffffff26; color: var(--chalk); background: #183a36 }
dialog.help { width: min(38rem, 100% - 24px) }
.help :is(ol, ul) { display: grid; gap: 8px }
.help h2 { outline: none }
.help strong { color: var(--yolk) }
.help p, .help kbd { color: inherit }
.help kbd { font-size: 0.9rem; font-weight: 700 }
.help dl { display: block; columns: 14rem; column-gap: 2.5rem }

dialog.menu { width: min(62rem, 100% - 24px); max-width: none }
.menu header { display: flex; align-items: center; justify-content: space-between }
.menu h2 { margin: 0 }
dialog button:not(.primary, .plain) { background: #ffffff24 }

.tiles { display: grid; grid-template-columns: repeat(auto-fill, minmax(min(8.5rem, 30%), 1fr)); gap: 8px }
.tiles:empty { display: none }

.specials { display: grid; grid-template-columns: 1fr 1fr; gap: 8px }
.specials .tile, .tile.day-tile { padding: 12px }
.tile.day-tile { width: 100% }
.day-tile strong { color: var(--yolk); font-size: 1.1rem }

.tile {
  display: grid;
  align-content: start;
  justify-items: center;
  gap: 2px;
  padding: 6px 6px 10px;
  border-radius: var(--radius);
  background: #0b1f1d99;
  font-size: 0.9rem;
  text-align: center;
}

.tile:hover { background: #ffffff1f }
.tile[aria-current=true] { box-shadow: inset 0 0 0 2px var(--yolk) }
.record { display: flex; align-items: center; gap: 6px; font-size: 1.1rem }

/* On a phone the slate goes below the ticket, and the tools get a row of their own. */

@media (width < 700px) {
  .sign, main { width: calc(100% - 12px) }
  .sign { gap: 4px; padding-block: 4px 6px }
  main { grid-template-columns: minmax(0, 1fr); gap: 8px }

  .ticket, .slate { padding: 8px 10px 2px }
  :is(.ticket, .slate) p { font-size: 0.8rem }
  .portrait { width: 42px; height: 42px }
  .slices, .by-feel { width: min(100%, 42dvh) }

  .board { width: 100%; border-radius: 10px }
  .invitation { font-size: 0.7rem }
  .invitation span { display: none }

  .tray { gap: 8px }
  .tray > button { flex: 1 }
  .bowls { flex: 1 0 100%; justify-content: space-between }
  .bowl { gap: 6px; padding-right: 3px; font-size: 0.9rem }
  .bowl canvas { width: 44px }
  .tools { flex: 1 1 auto }
  .tools button { flex: 1; min-width: 0; height: 44px }
  .tools.shaping { flex-basis: 100%; min-width: 0 }
  .verdict { flex-basis: 100% }
  .verdict .stars { font-size: 1.7rem }
  .tile { font-size: 0.8rem }

  .day-bar { flex: 1 0 100%; order: 1; justify-content: space-between; gap: 6px; margin: 0 }
  .in-day .sign { flex-wrap: wrap }
  .in-day .sign h1 { flex: 1 }
  .day-bar button { padding-inline: 8px }
  .queue { flex: 1; max-width: 105px }
  .queue .portrait { width: 24px; height: 24px }
  .tools .priced { flex: none }
  .sold { gap: 4px; padding-top: 8px }
  .sold .bowl canvas { width: 32px }
  .sold .verdict { font-size: 0.85rem }
  .sold .verdict strong { font-size: 1rem }

  .receipt { padding: 10px 6px; font-size: 0.8rem }
  .receipt canvas { width: 60px }
  .receipt .stars { font-size: 0.9rem }
  .receipt :is(th, td) { padding-inline: 4px }
  .receipt td { white-space: normal }
}

/* A day's sign has two rows of buttons. They're taller for a finger, so the slices make room. */

@media (width < 700px) and (orientation: portrait) and (pointer: coarse) {
  .in-day .sign h1 { font-size: 0.85rem }
  .in-day :is(.slices, .by-feel) { width: min(100%, 38dvh) }
}

/* On a phone held sideways, the ticket and the slate go beside the board and the tray. */

@media (height < 500px) and (orientation: landscape) {
  .stall::before { height: 8px }

  /* The board gets all the spare height here, and the tray has two rows. */
  .sign, main {
    --awning-height: 8px;
    --sign-height: 40px;
    --words-height: 0px;
    --tray-height: 100px;
    --gaps-height: 10px;
    --leeway: 7px;
    --board-width: calc((100dvh - var(--fixed-height)) * var(--board-ratio));
    width: calc(100% - 12px);
  }

  .sign, .in-day .sign { flex-wrap: nowrap; gap: 4px; padding-block: 3px }
  .sign h1, .in-day .sign h1 { font-size: 0.85rem }
  .sign button { height: 34px; min-height: 0 }
  .day-bar { flex: none; order: 0; gap: 8px; margin-right: 6px }

  main {
    grid-template-columns: minmax(0, 1fr) minmax(0, 2fr);
    grid-template-rows: auto auto 1fr;
    gap: 6px 8px;
    padding-bottom: 4px;
  }

  .ticket, .slate { grid-column: 1; padding: 6px 8px 2px }
  .ticket { grid-row: 1 }
  .slate { grid-row: 2 / 4 }
  .board { grid-area: 1 / 2 / 3; align-self: start; width: min(100%, var(--board-width)); border-radius: 10px }
  .tray { grid-area: 3 / 2; align-content: start; gap: 6px }

  :is(.ticket, .slate) header { gap: 6px }
  :is(.ticket, .slate) h2 { font-size: 0.9rem; line-height: 1.2 }
  :is(.ticket, .slate) :is(p, h2 small), .ticket.own p { font-size: 0.72rem; line-height: 1.2 }
  .slate h2 { line-height: 24px }
  .ticket.own { grid-template-columns: minmax(0, 1fr); gap: 6px; padding: 6px 8px }
  .portrait { width: 36px; height: 36px }
  .slices, .by-feel { width: 100% }
  .invitation { font-size: 0.7rem }

  .bowls { flex: 1 1 60%; justify-content: start }
  .bowl { gap: 6px; padding-right: 3px; font-size: 0.9rem }
  .bowl canvas { width: 42px }
  .tray > button { flex: none; height: 42px }
  .tools { flex: 4 1 0; order: 1 }
  .tools.shaping { flex: 10 1 60% }
  .tools button { flex: 1; width: 32px; min-width: 0; height: 42px; padding: 0 }
  .tools .priced { flex: none; padding-inline: 6px }
  .in-day .tools:not(.shaping) { flex-grow: 18 }

  .verdict { flex-basis: 50%; gap: 8px; font-size: 0.8rem }
  .verdict strong { font-size: 1rem }
  .verdict .stars { font-size: 1.5rem }
  .sold { gap: 2px 6px }
  .sold .bowl { font-size: 0.8rem }
  .sold .bowl canvas { width: 32px }
  .sold .verdict { flex-basis: 100%; order: 1 }

  .receipt { width: min(100%, 52rem); padding: 6px 12px; font-size: 0.85rem }
  .receipt h2 { margin: 0; font-size: 1.05rem }
  .receipt canvas { width: 42px }
  .receipt small { display: inline }
  .receipt :is(th, td) { height: auto; padding-block: 0 }
  .receipt footer { margin-top: 4px }
}
