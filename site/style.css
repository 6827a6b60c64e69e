@import "stet/look";

@palette { color: #ffc478; gray: cool }

:root {
  --font-heading: "Iowan Old Style", "Palatino Linotype", Palatino, Georgia, "Liberation Serif", serif;
  --radius: 10px;
  --ink: #f7efe4;
  --faint-ink: #b9b2d0;
  --lamp: #ffc478;
  --honest: #86e3ce;
  --slip: #ff8f7a;
  background: #0c0b17;
}

h1, h2, p { margin: 0 }

/* Tabs that don't fit, as in a wider font, take a second row where the look would hide them. */
[role=tablist] { flex-wrap: wrap; row-gap: 0 }

/* The sky has the words, and the sand has the birds. */
main {
  display: grid;
  grid-template: minmax(clamp(11rem, 29dvh, 20rem), auto) 1fr / minmax(0, 1fr);
  min-height: 100dvh;
  color: var(--ink);
}

.sky, .sand {
  position: relative;
  isolation: isolate;
  display: flex;
  flex-direction: column;
}

.backdrop, .animation {
  position: absolute;
  inset: 0;
  width: 100%;
  height: 100%;
}

.backdrop { z-index: -1 }

/* No word comes into this strip but "Paused", which is far to the left of the sun. */
.sky { --shore: clamp(2.6rem, 8dvh, 5rem) }
.sun-room { position: absolute; bottom: 0; height: var(--shore) }

/* In a wide window the headline can't reach the sun, which only has to stay below the top bar. */
@media (min-width: 76rem) {
  .sun-room { top: 2.75rem; height: auto }
}

.headline {
  margin: auto;
  padding: 0 1rem var(--shore);
  max-width: 50rem;
  text-align: center;
  text-wrap: balance;
  text-shadow: 0 1px 10px rgb(20 12 45 / 0.8);
}

.headline h1 {
  font: 500 clamp(1.5rem, min(6vw, 5.5dvh), 3.2rem) / 1.15 var(--font-heading);
  letter-spacing: 0;
  width: fit-content;
  margin-inline: auto;
}

.headline p { margin-top: 0.3rem; color: var(--ink); font-size: clamp(0.875rem, min(2.4vw, 2.2dvh), 1.15rem); line-height: 1.35 }

/* This fills the room below the words, so it moves nothing and stays off the sand. */
.headline .paused {
  position: absolute;
  inset: auto 0 0;
  background: linear-gradient(to right, transparent, var(--lamp) 35% 65%, transparent);
  color: #241505;
  font: 700 calc(0.8 * min(var(--shore), 1.9rem)) / 1.25 var(--font-sans);
  text-shadow: none;
}

@keyframes appear { from { opacity: 0 } }

/* On a short screen, the sky gives way to the birds. */
@media (max-height: 44rem) {
  main { grid-template-rows: minmax(24dvh, auto) 1fr }
  .sky { --shore: 2rem }
}

@media (max-height: 37rem) {
  .sky { --shore: 1.25rem }
}

/* The title moves up into the top bar, and steps aside if the score or a button would reach it. */
@media (max-height: 32rem) and (min-width: 40rem) {
  .headline { margin-top: -2.2rem; pointer-events: none }
  .sky:has(header p) h1 { translate: max(0rem, 24rem - 50vw) }
  .sky:has(header.practicing) h1 { translate: min(0rem, 50vw - 22.25rem) }
}
