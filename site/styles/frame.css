/* The frame of the page, and the bar along its top. */

body { background: var(--paper) }

.app {
  display: grid;
  grid-template: auto minmax(0, 1fr) / minmax(0, 1fr) 20.5rem;
  gap: 0 1rem;
  height: 100dvh;
  padding: 0 1rem 1rem;
}

.app > main {
  display: flex;
  flex-direction: column;
  min-height: 0;
  overflow: clip;
  border: 1px solid var(--rule);
  border-radius: 12px;
  background: var(--sheet);
}

main > [role="tabpanel"] { display: contents }

.masthead {
  grid-column: 1 / -1;
  display: flex;
  flex-wrap: wrap;
  align-items: center;
  gap: 0.5rem 0.75rem;
  padding: 0.65rem 0.25rem;
}

.masthead h1 { margin: 0; font-size: 1.35rem; font-weight: 600 }
.masthead .tools { display: flex; flex-wrap: wrap; align-items: center; gap: 0.35rem; margin-left: auto }
.masthead [role="tablist"] { margin: 0 0 0 1.25rem; border: 0; box-shadow: none }
.masthead .alert { flex-basis: 100%; margin: 0 }
.masthead .shell-mark { font-size: 28px; rotate: 14deg }

/* A speckled egg, one em tall. */
.shell-mark {
  display: block;
  flex: none;
  width: 0.76em;
  height: 1em;
  border: 1px solid #7d6844;
  border-radius: 50% / 62% 62% 40% 40%;
  background:
    radial-gradient(circle at 32% 62%, #86673a 7%, transparent 10%),
    radial-gradient(circle at 68% 42%, #86673a 6%, transparent 9%),
    radial-gradient(circle at 62% 80%, #a58a5c 6%, transparent 9%),
    radial-gradient(circle at 36% 28%, #fffaf0, #e5d2a6);
}
