@import "stet/look";

@palette { color: #17605f; gray: warm }

:root {
  --night: #10292f;
  --teal: #17605f;
  --mint: #9fd8cb;
  --paper: #f8f0dc;
  --manila: #ecdcb4;
  --rule: #d6c69f;
  --ink: #1c1a24;
  --faded: #625a4c;
  --pen: #27479a;
  --tomato: #bf3624;
  --mustard: #f2b632;
  --lift: 0 2px 0 #0003, 0 12px 28px #0005;
  --font-heading: Georgia, "Liberation Serif", serif;
  --font-sans: "Avenir Next", "Segoe UI", "Liberation Sans", sans-serif;
  --typewriter: "American Typewriter", "Liberation Mono", Consolas, monospace;
}

html { background: var(--night); }
.app {
  display: flow-root;
  min-height: 100dvh; color: var(--ink);
  background: radial-gradient(ellipse at 50% 0, #1d4a50, transparent 75%) no-repeat, var(--night);
}
h1, h2, h3 { font-family: var(--font-heading); letter-spacing: normal; }
h1, h2, h3, p, ol, ul, dl, dd, figure, blockquote { margin: 0; }

.eyebrow { font: 700 0.72rem / 1.3 var(--font-sans); letter-spacing: 0.12em; text-transform: uppercase; }

/* The one button on each screen that moves the game along. */
.go {
  height: auto; padding: 0.7rem 1.4rem; font: 700 1.05rem var(--font-sans); color: var(--ink);
  background: var(--mustard); border: 2px solid var(--ink); border-radius: 0.6rem; box-shadow: 0 4px 0 var(--ink);
}
.go:hover:enabled { background: #ffcb55; }
.go:active:enabled { translate: 0 3px; box-shadow: 0 1px 0 var(--ink); }

/* This blue shows on both the paper and the dark desk. */
:is(button, input, summary):focus-visible { outline: 3px solid #3d8fe0; outline-offset: 2px; }

.show-western { --show: #8a4a1c; }
.show-quiz { --show: #ad2459; }
.show-crime { --show: #454f61; }
.show-cookery { --show: #276b3b; }
.show-space { --show: #2853ad; }
.show-soap { --show: #68389b; }

/* Twin needs share an ink. */
.need-party, .need-supper { --need: #a5480a; }
.need-doctor, .need-repairs { --need: #0f6b5c; }
.need-romance, .need-family { --need: #b01f55; }
.need-work, .need-refuge { --need: #3546a8; }

.fit-exact { --fit: #6fcf7c; }
.fit-close { --fit: #f2b632; }
.fit-unrelated { --fit: #f0806c; }

/* A screen of things that are laid out on the desk, under a heading. */
.spread { display: grid; grid-template-columns: minmax(0, 1fr); gap: 1.6rem; justify-items: center; max-width: 78rem; margin: auto; padding: 0.5rem 1.5rem 2rem; }
.spread hgroup { text-align: center; }
.spread hgroup h2 { font-size: 2rem; font-style: italic; color: var(--paper); }
.spread hgroup p { color: var(--mint); }

/* Each media query on a width names the layout that begins there. The desk has three columns, and
   then two and one as the window narrows. The widths are in em, so that larger type gets the layout
   of a narrower window, and a phone is cramped only in large type.

   CSS can't share a width, so to move a layout, change every query that has its name.
   src/layouts.tests fails if you miss one. The tests read the widths from these sheets. */
@media (width < 20em) { /* cramped phone */
  .spread { padding-inline: 0.6rem; }
  .go { white-space: normal; }
}
