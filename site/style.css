@import "stet/look";
@palette { color: #f0a53c; gray: cool }

:root { --font-heading: "Iowan Old Style", Palatino, Georgia, serif; }
html, body { height: 100%; overflow: hidden; background: #0c1a2b; }
canvas { position: fixed; inset: 0; width: 100%; height: 100%; touch-action: none; cursor: grab; }
canvas:active { cursor: grabbing; }

.panel { color: #fff8ec; background: rgb(10 22 40 / 0.78); border-radius: 12px; }
.notice { position: fixed; inset: 45% 1rem auto; text-align: center; color: #fff8ec; }

.toolbar { position: fixed; bottom: 12px; left: 50%; translate: -50%; display: flex; align-items: center; gap: 2px; padding: 4px 6px 4px 14px; }
.toolbar label { display: flex; align-items: center; gap: 8px; margin-right: 6px; }
.toolbar input { width: clamp(56px, 18vw, 190px); touch-action: none; }
.toolbar button { color: inherit; }
.toolbar button[aria-pressed="true"] { color: #1c1405; background: #f0b65c; }

.masthead { position: fixed; inset: 12px 12px auto; display: flex; flex-wrap: wrap; align-items: start; justify-content: space-between; gap: 6px; pointer-events: none; }
.masthead .panel { padding: 8px 14px; }
.masthead h1 { margin: 0; font-size: 1.15rem; font-weight: 500; }
.masthead p { margin: 0; font-size: 0.8rem; }
.figures { width: 21rem; font-variant-numeric: tabular-nums; }
.figures p { display: flex; justify-content: space-between; font-size: 0.72rem; white-space: nowrap; }
.timber { display: flex; height: 5px; margin: 4px 0; overflow: hidden; border-radius: 3px; }
.timber i { background: currentColor; }
.standing { color: #f2a878; }
.carried { color: #9fe8df; }
.spare { color: #ffe39a; }

.household { flex-basis: 100%; display: flex; flex-direction: column; align-items: end; gap: 6px; font-size: 0.8rem; }
.household .panel { pointer-events: auto; }
.masthead .household .finder { display: flex; align-items: center; gap: 2px; width: auto; padding: 4px; }
.finder input { width: 9.4rem; margin: 0; }
.finder button { color: inherit; }
.finder p { order: -1; width: 7.5rem; padding: 0 6px; line-height: 1.15; color: #ffe39a; }
.diary { width: 21rem; margin: 0; border: 0; }
.diary summary { padding: 0; font-size: inherit; }
.diary p, .diary ol { margin: 4px 0 0; }
.keeping { display: flex; align-items: center; gap: 10px; margin-top: 2px; }
.keeping label { display: flex; flex: none; align-items: center; gap: 6px; min-height: 32px; margin: 0; font-size: inherit; }
.diary .keeping p { margin: 0; font-size: 0.72rem; line-height: 1.15; color: #ffe39a; }
.diary ol { max-height: max(100dvh - 334px, 3rem); padding: 0; overflow-y: auto; list-style: none; }
.diary li { margin: 0; }
.diary li + li { margin-top: 6px; padding-top: 6px; border-top: 1px solid rgb(255 248 236 / 0.2); }
.diary .legend { font-size: 0.72rem; }
.legend i { display: inline-block; width: 8px; height: 8px; margin: 0 6px 0 2px; border: 2px solid #ffd23c; rotate: 45deg; }
.diary button { font: inherit; color: #ffe39a; text-decoration: underline; }

.caption, .hint { position: fixed; bottom: 62px; left: 50%; translate: -50%; width: max-content; max-width: calc(100% - 24px); margin: 0; padding: 4px 12px; font-size: 0.8rem; text-align: center; pointer-events: none; }
.hint { animation: fade-away 2s 25s forwards; }
.hint.is-covered { visibility: hidden; }
@keyframes fade-away { to { opacity: 0; } }
@media (max-width: 640px) {
  .masthead .panel { width: 100%; }
  .diary ol { max-height: 16dvh; }
}

/* A phone would zoom the whole page in on a field with smaller text. */
@media (pointer: coarse) { .finder input { font-size: 16px; } }
