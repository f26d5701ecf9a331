.overview { width: fit-content; max-width: min(1120px, 94vw) }
h2 { margin: 0 }
ul {
  display: flex;
  flex-wrap: wrap;
  justify-content: center;
  gap: 24px;
  margin: 16px 0 0;
  padding: 0;
}
li { position: relative; width: 225px; margin: 0; list-style: none; overflow-wrap: anywhere }
li p { margin: 2px 0 0; font-size: 13px; color: var(--muted-foreground) }
li .failing { color: var(--alarm) }
.alert { margin: 12px 0 0; overflow-wrap: anywhere }

/* This lies over the top of its thumbnail, and stays in sight for as long as that does. */
li .cut-short {
  position: sticky;
  z-index: 1;
  top: 0;
  margin: 0 0 -26px;
  border-radius: 8px 8px 0 0;
  background: var(--alarm-wash);
  color: var(--alarm);
  font-weight: 600;
  line-height: 26px;
  text-align: center;
  pointer-events: none;
}

.thumbnail {
  height: 360px;
  overflow: hidden;
  border-radius: 8px;
  background: white;
  box-shadow: var(--paper-shadow);
}
li:hover .thumbnail { outline: 2px solid var(--primary) }
.shrunk { zoom: 0.6 }

/* The name's button stretches over the whole thumbnail. */
.plain { position: static; margin-top: 10px; font-weight: 600 }
.plain::after { content: ""; position: absolute; inset: 0 }
