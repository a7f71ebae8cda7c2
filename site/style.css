@import "stet/look";

@palette { color: #1f5f8b; gray: warm; buttons: ink }

:root {
  --background: light-dark(#fcfaf5, #171614);
  --masthead-height: 4rem;
  --radius: 3px;
  --font-sans: "Franklin Gothic Book", "Helvetica Neue", Arial, sans-serif;
  --font-heading: "Iowan Old Style", Georgia, "Times New Roman", serif;

  /* Each color means the same thing in the headline, the counts and the drawings. */
  --bouncing: light-dark(#b8261c, #ff8a7d);
  --looping: light-dark(#7040a8, #c5a3f5);
  --rerouted: light-dark(#9c5a00, #f0b252);
  --new: light-dark(#11707a, #6ccbd4);
  --unchanged: light-dark(#6f6a62, #a39d93);
}

[data-verdict="bouncing"] { --verdict: var(--bouncing) }
[data-verdict="looping"] { --verdict: var(--looping) }
[data-verdict="rerouted"] { --verdict: var(--rerouted) }
[data-verdict="new"] { --verdict: var(--new) }
[data-verdict="unchanged"] { --verdict: var(--unchanged) }

h1, h2, h3, p { margin: 0 }

h1 {
  font-size: clamp(1.9rem, 4vw, 3.1rem);
  font-weight: 700;
  line-height: 1.06;
  letter-spacing: -0.015em;
}

/* A newspaper's names for the paragraph under a headline, and the small label above one. */
.standfirst { font: 1.2rem/1.4 var(--font-heading); overflow-wrap: anywhere }
.kicker { font: 700 0.72rem/1.4 var(--font-sans); letter-spacing: 0.08em; text-transform: uppercase }

.ruled { padding-block-start: 0.6rem; border-block-start: 1px solid var(--foreground) }
