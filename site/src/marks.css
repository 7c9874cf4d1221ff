[data-role="head"] { --role: #f2c14e }
[data-role="eye"] { --role: #45b5f5 }
[data-role="pupil"] { --role: #a88bfa }
[data-role="brow"] { --role: #55cf7d }
[data-role="nose"] { --role: #ff9a52 }
[data-role="mouth"] { --role: #ff77a0 }
[data-role="extra"] { --role: #b3aea6 }
[data-role="held"] { --role: #3fd0c9 }

p { margin: 0; font-size: 0.8125rem }

.chips {
  display: grid;
  grid-template-columns: repeat(auto-fill, minmax(41px, 1fr));
  gap: 4px;
  outline: none;
}

.chip, .role {
  min-height: 0;
  border-radius: 8px;
  background: color-mix(in srgb, var(--role) 28%, var(--background));
  color: var(--foreground);
  text-align: center;
}

.chip:hover, .role:hover { background: color-mix(in srgb, var(--role) 45%, var(--background)) }

.chip[aria-pressed="true"], .role[aria-pressed="true"] {
  background: var(--role);
  color: #27233a;
  box-shadow: inset 0 0 0 2px var(--foreground);
}

.chip {
  position: relative;
  display: grid;
  justify-items: center;
  gap: 0;
  padding: 3px 0;
  font-size: 0.6875rem;
  line-height: 1.2;
}

.chip > svg { width: 26px; height: 26px }

polyline { fill: none; stroke-linecap: round; stroke-linejoin: round }
.chip polyline { stroke: currentColor; stroke-width: 1.75px; vector-effect: non-scaling-stroke }

.pin { position: absolute; top: 3px; right: 2px; display: grid }
.pin :global(svg) { width: 11px; height: 11px; fill: currentColor }

.corrector {
  display: grid;
  gap: 8px;
  padding: 8px;
  border: 1px solid var(--border);
  border-radius: 12px;
  background: var(--card);
}

.roles { display: flex; flex-wrap: wrap; gap: 3px }
.role { flex: auto; padding: 8px 2px; font-size: 0.75rem }

.highlight { stroke: var(--role); stroke-width: 42; opacity: 0.55 }
.highlight.faded { opacity: 0.15 }
.highlight.picked { stroke-width: 58; opacity: 1 }
