/* The frame keeps the map's place while it's pinned. */
.frame { position: relative; height: 100%; border-radius: inherit }

#map { display: block; width: 100%; height: 100%; max-width: none; border-radius: inherit; outline-offset: -3px; touch-action: none; user-select: none }
#map.pinned { position: fixed }
#map:focus:not(:focus-visible) { outline: none }

/* Only the squares take the pointer, so that a swipe on the woods scrolls the page. */
.woods { position: absolute; inset: 0; user-select: none }
.frame { pointer-events: none }
.squares, .cursor { pointer-events: fill }
.squares { fill: none }

.cursor { fill: #fff1; stroke: var(--cream); stroke-width: 2; opacity: 0.7; cursor: pointer }
.cursor.movable { cursor: grab }
.cursor.refused { fill: #ff5a4a33; stroke: #ff8f87; cursor: not-allowed }
.ghost { opacity: 0.8; pointer-events: none }
.ghost.refused { opacity: 0.35 }

.caption {
  position: absolute;
  inset: auto 0 6px;
  width: fit-content;
  max-width: 96%;
  margin: 0 auto;
  padding: 2px 14px;
  border-radius: 14px;
  background: #0d1622d9;
  font-size: 0.85rem;
  text-align: center;
  pointer-events: none;
}

@media (max-width: 860px) {
  .frame { width: 100%; height: auto; max-height: max(45dvh, 300px); aspect-ratio: 928 / 608 }
  .caption { position: static; height: 1.6rem; overflow: hidden; padding: 3px 0; background: none; font-size: 0.78rem; text-overflow: ellipsis; white-space: nowrap }
}
