.toolbar, .inks { display: flex; align-items: center; gap: 4px }
.toolbar { flex-wrap: wrap }
.inks { gap: 9px; margin-inline: 4px 10px }

.ink {
  width: 26px;
  height: 26px;
  min-height: 0;
  padding: 0;
  border-radius: 50%;
  box-shadow: 0 0 0 1px var(--border);
}

.ink[aria-pressed="true"] { box-shadow: 0 0 0 2px var(--background), 0 0 0 4px var(--foreground) }

/* On a phone the tools stay under the thumb, whether it's the hall or the close-up that's in view. */
@media (max-width: 560px) {
  .toolbar {
    position: fixed;
    inset: auto 0 0;
    z-index: 1;
    flex-wrap: nowrap;
    justify-content: space-between;
    gap: 0;
    padding: 8px 8px max(8px, env(safe-area-inset-bottom));
    border-top: 1px solid var(--border);
    background: var(--background);
  }

  .inks { flex: 1; justify-content: space-between; gap: 4px }
}
