@import "stet/look";
@palette { color: #f0a53c; gray: cool }

:root { --font-heading: "Iowan Old Style", Palatino, Georgia, serif; }
html, body { height: 100%; overflow: hidden; background: #0c1a2b; }
canvas { position: fixed; inset: 0; width: 100%; height: 100%; touch-action: none; cursor: grab; }
canvas:active { cursor: grabbing; }

.panel { color: #fff8ec; background: rgb(10 22 40 / 0.62); border-radius: 12px; }
.notice { position: fixed; inset: 45% 1rem auto; text-align: center; color: #fff8ec; }

.toolbar { position: fixed; bottom: 12px; left: 50%; translate: -50%; display: flex; align-items: center; gap: 2px; padding: 4px 6px 4px 14px; }
.toolbar label { display: flex; align-items: center; gap: 8px; margin-right: 6px; }
.toolbar input { width: clamp(56px, 18vw, 190px); }
.toolbar button { color: inherit; }
.toolbar button[aria-pressed="true"] { color: #1c1405; background: #f0b65c; }
