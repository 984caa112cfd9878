@import "stet/look";
@import "./styles/frame.css";
@import "./styles/calendar.css";
@import "./styles/forms.css";
@import "./styles/lists.css";
@import "./styles/panel.css";
@import "./styles/small_and_print.css";

@palette { color: #1f6f6b; gray: warm }

:root {
  --font-size: 14px;
  --font-heading: "Iowan Old Style", "Palatino Linotype", Palatino, Georgia, serif;
  --paper: light-dark(#f6f1e6, #171613);
  --sheet: light-dark(#fffdf8, #201f1b);
  --rule: light-dark(#e7dfcd, #37342d);
  --week-rule: light-dark(#f0eadb, #2a2823);
  --alarm: light-dark(#c0332b, #f2766c);
  --on-alarm: light-dark(#fff, #2b0906);
}

/* Each kind of place has a fill, and an ink that can be read on it. */
[data-kind="parents"] { --fill: light-dark(#c5d6a0, #47592b); --ink: light-dark(#33470f, #dcebbb) }
[data-kind="incubator"] { --fill: light-dark(#f6cb7d, #7a5418); --ink: light-dark(#603c00, #ffe3b0) }
[data-kind="foster"] { --fill: light-dark(#93d0cd, #1d6260); --ink: light-dark(#0a4644, #c4f1ee) }
[data-kind="pens"] { --fill: light-dark(#d3c0e6, #584372); --ink: light-dark(#482a69, #eadcf9) }
