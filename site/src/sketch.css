/* The fonts here are measured in lettering.stet, and the controls' trim is in kinds.stet. */
.drawing {
  --ink: #2b2f38;
  --link: #2f55d4;
  --gauge: #7a2fe8;
  --pencil: #6a707c;
  --faint: #d9dbe0;
  --wash: #f3f3f1;
  --wobble: 120px 6px 90px 7px / 7px 80px 6px 110px;
  color: var(--ink);
  font: 16px/22px Arial, Helvetica, "Liberation Sans", sans-serif;
  letter-spacing: 0;
  text-align: left;
  direction: ltr;
  isolation: isolate;

  /* These are raised above the parts, and so are links, which .hotspot puts at 2 and up. A gauge
     never meets a link or a blue border, since Measure draws neither. */
  --z-blue-border: 1;
  --z-gauge: 2;
}

/* The browser may neither stretch nor shrink a part. */
.part { position: relative; display: flex; flex: none; align-items: center; box-sizing: border-box }

.kind-row, .kind-column, .kind-grid, .kind-card, .kind-list {
  flex-direction: column;
  align-items: flex-start;
  gap: var(--part-gap);
  padding: var(--part-pad);
}
.across { flex-direction: row; align-items: center }
.kind-grid { display: grid; align-content: start }
:is(.across, .kind-grid) > :is(.kind-column, .kind-grid, .kind-card, .kind-list) {
  align-self: stretch;
}

/* A border is drawn on a layer of its own, so that it takes no width. */
:is(.kind-card, .kind-button, .kind-field, .kind-select, .kind-image, .kind-avatar)::before {
  content: "";
  position: absolute;
  inset: 0;
  border: 2px solid var(--ink);
  border-radius: inherit;
  pointer-events: none;
}
.kind-button, .kind-field, .kind-select { min-height: 42px; border-radius: var(--wobble) }
.kind-button, .kind-field, .kind-select, .kind-link, .kind-tag { white-space: nowrap }
.breakable { overflow-wrap: anywhere }

.kind-card { border-radius: 200px 7px 160px 8px / 7px 180px 8px 220px }
.kind-card.stressed { background: #fdf6d8 }

.kind-list > .part + .part::after {
  content: "";
  position: absolute;
  inset: calc(var(--part-gap) / -2 - 1px) 0 auto;
  border-top: 2px solid var(--faint);
}

.kind-heading { font-size: 24px; line-height: 30px; font-weight: bold }
.kind-link { text-decoration: underline; text-underline-offset: 3px }

/* A stroke thickens the letters without making them any wider. */
.kind-text.stressed { -webkit-text-stroke: 0.7px }

.dummy-text {
  flex: 1;
  height: 44px;
  --bar: linear-gradient(var(--faint), var(--faint)) no-repeat;
  background: var(--bar) 0 2px / 100% 8px, var(--bar) 0 18px / 92% 8px, var(--bar) 0 34px / 58% 8px;
}

.kind-tag {
  justify-content: center;
  border-radius: 12px;
  background: #e8e9ec;
  font-size: 13px;
  line-height: 24px;
  font-weight: bold;
  min-height: 24px;
}
.kind-button {
  justify-content: center;
  font-weight: bold;
  background: white;
  box-shadow: 0 3px 0 var(--faint);
}
:is(.kind-button, .kind-tag).stressed { background: var(--ink); color: white }

.kind-field, .kind-select {
  padding: 0 14px;
  color: var(--pencil);
  background: white;
}
.chevron { flex: none; width: 18px; height: 18px; margin-left: auto; color: var(--ink) }

.toggle {
  flex: none;
  width: 20px;
  height: 20px;
  margin-right: 10px;
  border: 2px solid var(--ink);
  border-radius: 4px;
}
.kind-checkbox.stressed .toggle { background: var(--ink); box-shadow: inset 0 0 0 3px white }
.kind-switch .toggle {
  width: 40px;
  height: 22px;
  border-radius: 11px;
  background: radial-gradient(circle at 9px 50%, var(--ink) 6px, transparent 7px);
}
.kind-switch.stressed .toggle {
  background: radial-gradient(circle at 27px 50%, white 6px, var(--ink) 7px);
}

.kind-image {
  --stroke: transparent calc(50% - 1px), #c2c5cc 50%, transparent calc(50% + 1px);
  justify-content: center;
  min-height: 120px;
  border-radius: 5px;
  text-align: center;
  background: linear-gradient(to top right, var(--stroke)), linear-gradient(to top left, var(--stroke)), var(--wash);
}
.kind-image .words {
  background: var(--wash);
  box-shadow: 0 0 0 6px var(--wash);
  color: var(--pencil);
}

.kind-avatar {
  justify-content: center;
  aspect-ratio: 1;
  border-radius: 50%;
  background: var(--wash);
}
.kind-avatar .picture { width: 55% }
.picture { width: 100%; height: auto }
.kind-divider { min-height: 2px; background: var(--faint) }

.stand-in { color: #b4232c; background: #fdecec; outline: 2px dashed; min-height: 42px }

.at-caret { outline: 3px solid #f5b800; outline-offset: 3px }
.flagged { outline: 3px solid #e5353f; outline-offset: 1px }
.spill {
  position: absolute;
  inset: -4px 0 -4px auto;
  background: repeating-linear-gradient(-45deg, #e5353f99 0 3px, #e5353f26 3px 8px);
  pointer-events: none;
}

/* A link's ::after covers its part, and its ::before is its ring, if it has one. Its level from
   layers.stet is at least 1, and has two z-indexes, so that a part is above a neighbor's ring. The
   margin that only glows isn't raised, so it never takes a click from another link. */
.hotspot {
  all: unset;
  position: absolute;
  inset: -4px;
  border-radius: 8px;
  cursor: pointer;
  --glow: var(--link);
  --z-ring: calc(2 * var(--level));
  --z-part: calc(2 * var(--level) + 1);
}
.hotspot::before { position: absolute; z-index: var(--z-ring); inset: 0 }
.hotspot::after { content: ""; position: absolute; z-index: var(--z-part); inset: 4px }
.hotspot.broken { --glow: #e5353f; outline: 2px dashed var(--glow) }
.hotspot.broken::before { content: ""; inset: -2px }
.hotspot:is(:hover, :focus-visible) {
  background: color-mix(in srgb, var(--glow) 10%, transparent);
  outline: 2px solid var(--glow);
}
.part:has(> .hotspot):not(:has(.part)) { --ink: var(--link) }
.part:has(> .hotspot):not(:has(.part), .kind-button.stressed, .kind-tag.stressed) {
  color: var(--link);
}
:is(.kind-row, .kind-column, .kind-grid, .kind-list):has(> .hotspot) { color: var(--link) }

/* This and the ring are raised, so that nothing in the part or beside it can cover them. */
.kind-card:has(> .hotspot)::before { z-index: var(--z-blue-border); border-color: var(--link) }

/* rings.stet decides which links have these. */
.ringed::before { content: ""; border: 2px solid var(--link); border-radius: inherit }
.ringed.around-flag::before { inset: -2px }

.measured .part > :not(.part) { pointer-events: none }
.measured { cursor: crosshair }
.gauge {
  position: absolute;
  z-index: var(--z-gauge);
  inset: -16px 0 auto;
  display: flex;
  justify-content: center;
  border-inline: 2px solid var(--gauge);
  background: linear-gradient(var(--gauge), var(--gauge)) 0 50% / 100% 2px no-repeat;
  font-size: 15px;
  line-height: 16px;
  -webkit-text-stroke: 0;
}
.gauge b { padding: 0 5px; border-radius: 5px; background: var(--gauge); color: white }

/* Each row makes headroom inside itself for its gauges, which leaves every width as it was. */
.measured :is(.across, .kind-grid) { padding-top: calc(var(--part-pad) + 18px) }
.measured .kind-grid { row-gap: calc(var(--part-gap) + 18px) }
