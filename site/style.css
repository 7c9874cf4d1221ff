@import "stet/look";

@palette { color: #2f7f84; gray: warm }

:root {
  --radius: 12px;
  --font-heading: ui-rounded, "Hiragino Maru Gothic ProN", Quicksand, Comfortaa, var(--font-sans);
}

main {
  display: grid;
  grid-template-columns: minmax(0, 1fr) clamp(310px, 25vw, 420px);
  gap: 12px 20px;
  /* The hall is 1.54 times as wide as it's tall, and should fit the window with its controls. */
  max-width: max(1000px, (100dvh - 190px) * 1.54 + 420px);
  margin: 0 auto;
  padding: 14px 20px 20px;
}

/* A gift has no side panel, and is as large as the window's height allows. */
main.watching { grid-template-columns: minmax(0, 1fr); max-width: max(700px, (100dvh - 130px) * 1.54) }

.masthead { grid-column: 1 / -1; display: flex; flex-wrap: wrap; align-items: center; justify-content: space-between; gap: 8px 20px }

.masthead hgroup { display: flex; flex-wrap: wrap; align-items: baseline; gap: 0 16px; margin: 0 }
.masthead h1, .masthead p { margin: 0 }

.theater { display: grid; gap: 12px; align-content: start }

.hall-box {
  overflow: hidden;
  border-radius: 16px;
  box-shadow: 0 2px 14px #27233a30;
}

@media (max-width: 860px) {
  main { grid-template-columns: minmax(0, 1fr); padding: 10px 12px 72px }
}
