.closeup, .workbench { display: grid; gap: 10px; align-content: start; min-width: 0 }
.workbench { padding: 0 }
.workbench p { margin: 0 }

.faces { display: flex; align-items: center; gap: 6px; min-width: 0 }
.faces :global([role="tablist"]) { flex: 1; flex-wrap: wrap; gap: 0; min-width: 0; margin: 0 }
.faces :global([role="tab"]) { height: auto; padding: 2px 2px 6px }

.pad {
  position: relative;
  overflow: hidden;
  border-radius: 16px;
  background: radial-gradient(#d9cdb8 1px, transparent 1.4px) 0 0 / 16px 16px #f6efe1;
  box-shadow: 0 0 0 1px var(--border);
}

#pad { display: block; width: 100%; cursor: crosshair; touch-action: none; user-select: none }

#pad.picking { cursor: pointer }
.tools { position: absolute; bottom: 6px; left: 6px }

.toggle {
  display: flex;
  flex-wrap: wrap;
  align-items: center;
  justify-content: space-between;
  gap: 0 8px;
  padding: 5px 8px;
  border-radius: 10px;
}

.toggle.on { background: color-mix(in srgb, #ffcf3f 40%, var(--background)) }

.rehearsals { display: flex }
.rehearsals button { flex: 1; padding-inline: 4px; white-space: nowrap }

/* A pad that filled a narrow window would leave nowhere to scroll from. */
@media (max-width: 860px) {
  .closeup { width: min(100% - 24px, 440px); margin-inline: auto }
}

footer { display: flex; flex-wrap: wrap; align-items: center; justify-content: space-between; gap: 8px }
