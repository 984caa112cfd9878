@import "stet/look";
@import "./styles/calendar.css";
@import "./styles/forms.css";
@import "./styles/lists.css";
@import "./styles/panel.css";

@palette { color: #1f6f6b; gray: warm }

:root {
  --font-size: 14px;
  --font-heading: "Iowan Old Style", "Palatino Linotype", Palatino, Georgia, serif;
  --paper: light-dark(#f6f1e6, #171613);
  --sheet: light-dark(#fffdf8, #201f1b);
  --rule: light-dark(#e7dfcd, #37342d);
  --week-rule: light-dark(#f0eadb, #2a2823);
  --alarm: light-dark(#c0332b, #f2766c);
  --on-alarm: light-dark(#fff, #2b0906);
}

/* Each kind of place has a fill, and an ink that can be read on it. */
[data-kind="parents"] { --fill: light-dark(#c5d6a0, #47592b); --ink: light-dark(#33470f, #dcebbb) }
[data-kind="incubator"] { --fill: light-dark(#f6cb7d, #7a5418); --ink: light-dark(#603c00, #ffe3b0) }
[data-kind="foster"] { --fill: light-dark(#93d0cd, #1d6260); --ink: light-dark(#0a4644, #c4f1ee) }
[data-kind="pens"] { --fill: light-dark(#d3c0e6, #584372); --ink: light-dark(#482a69, #eadcf9) }

body { background: var(--paper) }

.app {
  display: grid;
  grid-template: auto minmax(0, 1fr) / minmax(0, 1fr) 20.5rem;
  gap: 0 1rem;
  height: 100dvh;
  padding: 0 1rem 1rem;
}

.app > main {
  display: flex;
  flex-direction: column;
  min-height: 0;
  overflow: clip;
  border: 1px solid var(--rule);
  border-radius: 12px;
  background: var(--sheet);
}

main > [role="tabpanel"] { display: contents }

.masthead {
  grid-column: 1 / -1;
  display: flex;
  flex-wrap: wrap;
  align-items: center;
  gap: 0.5rem 0.75rem;
  padding: 0.65rem 0.25rem;
}

.masthead h1 { margin: 0; font-size: 1.35rem; font-weight: 600 }
.masthead .tools { display: flex; flex-wrap: wrap; align-items: center; gap: 0.35rem; margin-left: auto }
.masthead [role="tablist"] { margin: 0 0 0 1.25rem; border: 0; box-shadow: none }
.masthead .alert { flex-basis: 100%; margin: 0 }
.masthead .shell-mark { font-size: 28px; rotate: 14deg }

/* A speckled egg, one em tall. */
.shell-mark {
  display: block;
  flex: none;
  width: 0.76em;
  height: 1em;
  border: 1px solid #7d6844;
  border-radius: 50% / 62% 62% 40% 40%;
  background:
    radial-gradient(circle at 32% 62%, #86673a 7%, transparent 10%),
    radial-gradient(circle at 68% 42%, #86673a 6%, transparent 9%),
    radial-gradient(circle at 62% 80%, #a58a5c 6%, transparent 9%),
    radial-gradient(circle at 36% 28%, #fffaf0, #e5d2a6);
}
