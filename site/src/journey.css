nav { display: flex; align-items: center; gap: 6px }

.lantern {
  position: relative;
  justify-content: center;
  min-width: 32px;
  height: 36px;
  padding: 4px 0 0;
  border-radius: 16px 16px 5px 5px;
  background: var(--raised);
  color: var(--cream);
  font: 700 1rem var(--font-heading);
  text-align: center;
}

.lantern.green { padding: 0 12px; border-radius: 18px; background: #2c5148; white-space: nowrap }
.lantern:disabled { opacity: 0.4 }
.lantern.sung { background: var(--lamp); color: var(--ink); box-shadow: 0 0 12px #ffcf7055 }
.lantern[aria-current="true"] { box-shadow: 0 0 0 2px var(--night), 0 0 0 4px var(--cream) }
.star { position: absolute; top: -7px; right: -5px; color: white; font-size: 0.9rem; text-shadow: 0 0 3px black, 0 0 2px black }

.onward { display: grid; gap: 8px; margin-top: auto; padding-top: 10px; border-top: 1px solid var(--edge) }
.onward p { margin: 0; font-size: 0.875rem }

.applause { text-align: center }
.applause h2 { margin: 12px 0 0; font-size: 1.6rem }
.applause blockquote { margin: 10px 0; padding: 0; border: 0; color: var(--lamp); font: italic 1.15rem / 1.4 var(--font-heading) }
.applause p { color: var(--dim) }
.applause footer { display: flex; flex-wrap: wrap; justify-content: center; gap: 8px; margin-top: 16px }
.chorus { --portrait-size: 46px; display: flex; flex-wrap: wrap; justify-content: center; gap: 4px; padding-top: 8px }

@media (prefers-reduced-motion: no-preference) {
  .chorus span { animation: bow 0.45s ease-in-out 6 alternate }
}

@keyframes bow { to { translate: 0 -9px } }

@media (max-width: 860px) {
  nav { flex-wrap: wrap; gap: 5px }
  .lantern { min-width: 30px; font-size: 0.9rem }
}
