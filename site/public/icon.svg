<svg xmlns="http://www.w3.org/2000/svg" viewBox="0 0 32 32" fill="none" stroke="#27233a" stroke-width="2.2" stroke-linecap="round">
  <path fill="#ffcf3f" d="M17 2C7 1 2 8 2 16s6 14 14 14 14-6 14-14S24 3 14 3"/>
  <path d="M8 14q2.5-4 5 0m6 0q2.5-4 5 0M9 19q7 9 14 0"/>
</svg>
