.toolbar, .inks { display: flex; align-items: center; gap: 4px }
.toolbar { flex-wrap: wrap }
.inks { gap: 9px; margin-inline: 4px 10px }

.ink {
  width: 26px;
  height: 26px;
  min-height: 0;
  padding: 0;
  border-radius: 50%;
  box-shadow: 0 0 0 1px var(--border);
}

.ink[aria-pressed="true"] { box-shadow: 0 0 0 2px var(--background), 0 0 0 4px var(--foreground) }
