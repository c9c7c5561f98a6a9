.composer { position: relative; display: grid; gap: 10px }
.keys { display: grid; grid-template-columns: repeat(8, minmax(0, 1fr)); gap: 4px }

.keys button {
  display: flex;
  align-items: end;
  justify-content: center;
  height: 68px;
  padding: 0 0 6px;
  border-radius: 5px 5px 12px 12px;
  background: var(--note);
  color: var(--ink);
  font-weight: 700;
}

.keys button:active { translate: 0 2px }
.keys button:disabled { opacity: 0.4 }
.last { display: flex; flex-wrap: wrap; align-items: center; gap: 4px }
.last small { margin-inline-end: auto; color: var(--dim) }
.remark { margin: 0; color: var(--lamp); font-size: 0.85rem }

/* An empty remark stays where a screen reader is listening to it, but takes no room. */
.remark:empty { position: absolute }

textarea { min-height: 4.5rem; max-height: 8rem }
