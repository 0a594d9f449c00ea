@import "stet/look";
@palette { color: #f0a53c; gray: cool }

:root { --font-heading: "Iowan Old Style", Palatino, Georgia, serif; }
html, body { height: 100%; overflow: hidden; background: #0c1a2b; }

/* Each panel has a cell of its own, so none can lie over another. The diary takes what's left. */
main { position: fixed; inset: 0; display: grid; grid-template: "title figures" "household household" minmax(0, 1fr) "caption caption" "toolbar toolbar" / minmax(0, 1fr) 21rem; align-items: start; gap: 6px; padding: 12px; }
canvas { position: fixed; inset: 0; z-index: -1; width: 100%; height: 100%; touch-action: none; cursor: grab; }
canvas:active { cursor: grabbing; }

.panel { color: #fff8ec; background: rgb(10 22 40 / 0.78); border-radius: 12px; }
.notice { position: fixed; inset: 45% 1rem auto; text-align: center; color: #fff8ec; }

.toolbar { grid-area: toolbar; justify-self: center; max-width: 100%; display: flex; align-items: center; gap: 2px; padding: 4px 6px 4px 14px; }
.toolbar label { display: flex; flex: none; align-items: center; gap: 8px; margin-right: 6px; }
.toolbar input { width: clamp(56px, 18vw, 190px); touch-action: none; }
.toolbar button { flex-shrink: 1; min-width: 32px; color: inherit; }
.toolbar button[aria-pressed="true"] { color: #1c1405; background: #f0b65c; }

/* A pointer goes through these to the picture, except on the finder and the diary. */
.title, .figures, .household { pointer-events: none; }
.title, .figures, .diary { padding: 8px 14px; }
.title p, .figures p, .household p { margin: 0; font-size: 0.8rem; }
.title { grid-area: title; justify-self: start; }
.title h1 { margin: 0; font-size: 1.15rem; font-weight: 500; }
.figures { grid-area: figures; font-variant-numeric: tabular-nums; }
.figures p { display: flex; justify-content: space-between; font-size: 0.72rem; white-space: nowrap; }
.timber { display: flex; height: 5px; margin: 4px 0; overflow: hidden; border-radius: 3px; }
.timber i { background: currentColor; }
.standing { color: #f2a878; }
.carried { color: #9fe8df; }
.spare { color: #ffe39a; }

.household { grid-area: household; height: 100%; display: flex; flex-direction: column; align-items: end; gap: 6px; font-size: 0.8rem; }
.household .panel { pointer-events: auto; }
.finder { display: flex; align-items: center; gap: 2px; max-width: 100%; padding: 4px; }
.finder input { width: 9.4rem; min-width: 0; margin: 0; }
.finder button { flex: none; color: inherit; }
.finder p { flex: none; order: -1; width: 7.5rem; padding: 0 6px; line-height: 1.15; color: #ffe39a; }
.diary { display: flex; flex-direction: column; width: 21rem; max-width: 100%; min-height: 0; margin: 0; overflow-y: auto; border: 0; }
.diary[open]::details-content { display: contents; }
.diary summary { flex: none; padding: 0; font-size: inherit; }
.diary p, .diary ol { margin: 4px 0 0; }
.keeping { display: flex; align-items: center; gap: 10px; margin-top: 2px; }
.keeping label { display: flex; flex: none; align-items: center; gap: 6px; min-height: 32px; margin: 0; font-size: inherit; }
.diary .keeping p { margin: 0; font-size: 0.72rem; line-height: 1.15; color: #ffe39a; }
.diary ol { padding: 0; overflow-y: auto; list-style: none; }
.diary li { margin: 0; }
.diary li + li { margin-top: 6px; padding-top: 6px; border-top: 1px solid rgb(255 248 236 / 0.2); }
.diary .legend { font-size: 0.72rem; }
.legend i { display: inline-block; width: 8px; height: 8px; margin: 0 6px 0 2px; border: 2px solid #ffd23c; rotate: 45deg; }
.diary button { font: inherit; color: #ffe39a; text-decoration: underline; }

.caption, .hint { grid-area: caption; justify-self: center; margin: 0 0 4px; padding: 4px 12px; font-size: 0.8rem; text-align: center; pointer-events: none; }
.hint { animation: fade-away 2s 25s forwards; }
.hint.is-covered { position: absolute; visibility: hidden; }
@keyframes fade-away { to { opacity: 0; } }

/* There are three layouts: the usual one above, upright and sideways. The smallest windows that
   have to work are 320 × 548 upright and 568 × 320 sideways, so any that's under 548 high counts as
   short. src/page/layout.tests tries these sizes. */

/* Upright, the panels are stacked, and a strip of the picture is kept clear below the diary. Up to
   640 wide, the title has too little room beside the figures. Under 500 wide, even a short window
   is stacked, as the toolbar wouldn't fit beside the diary. */
@media (max-width: 640px) and (min-height: 548px), (max-width: 499px) {
  main { grid-template: "title" "figures" "household" minmax(0, 1fr) "caption" "toolbar" / minmax(0, 1fr); }
  .title, .diary { width: 100%; }
  .household { padding-bottom: 5.5rem; }
  .diary ol { max-height: 16dvh; }
}

/* Sideways, the diary has the whole height of the window. Under 400 high, the usual rows leave it
   too little. So they do in any short window where words wrap, under 800 wide, or where the
   controls are made larger for a finger. */
@media (min-width: 500px) and ((max-height: 399px) or ((max-height: 547px) and ((max-width: 799px) or (pointer: coarse)))) {
  main { grid-template: "title household" "figures household" ". household" minmax(0, 1fr) "caption household" "toolbar household" / minmax(0, 1fr) min(21rem, 46%); padding: 6px; }
  .figures { max-width: 21rem; }
  .toolbar input { width: clamp(56px, 11vw, 190px); }
}

/* The heading goes wherever the layout is sideways, and upright under 700 high, where the diary's
   entries need its room. */
@media (max-height: 399px), (max-height: 547px) and ((max-width: 799px) or (pointer: coarse)), (max-width: 640px) and (max-height: 699px) {
  .title h1 { display: none; }
}

/* While a house is followed, the sentence under it goes too: sideways under 360 high, to make room
   for the caption, and upright under 620 high, to make room for the diary. */
@media (max-height: 359px), (max-width: 640px) and (min-height: 548px) and (max-height: 619px) {
  main:has(.diary) .title { display: none; }
}

/* With a finger's buttons the toolbar is about 360 wide, so the padding shrinks where it has little
   more than that: upright to 380 wide, and sideways to 680, where the diary takes nearly half. */
@media (max-width: 380px), (max-width: 680px) and (max-height: 547px) {
  main { padding: 6px; }
  .title, .figures, .diary { padding: 4px 10px; }
  .toolbar { gap: 0; padding-inline: 10px 4px; }
}

/* A phone would zoom the whole page in on a field with smaller text. */
@media (pointer: coarse) { .finder input { font-size: 16px; } }
