.portrait {
  position: relative;
  display: block;
  width: 41px;
  height: 41px;
  border-radius: 10px;
  background: #efe6d6;
}

.portrait > svg { display: block; width: 100%; height: 100% }

/* A banner may be as wide as the hall, and its lines would be too fine to see. */
.portrait :global(.held .mark) { stroke-width: 1.25px; vector-effect: non-scaling-stroke }

.tag {
  position: absolute;
  right: -3px;
  bottom: -3px;
  display: grid;
  padding: 2px;
  border-radius: 50%;
  background: #3b4a8c;
  color: #fff;
}

.tag :global(svg) { width: 12px; height: 12px }
