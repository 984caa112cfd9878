// The side panel while no egg is selected: the season's totals, and what needs attention.
import icons { Icon }
import widgets/shortcuts
import ../lists/diary { NextMoves }
import ../state/commands
import ../state/editor
import ../state/planner
import ./problem_list { ProblemList }

pub view Overview() {
  <aside class="panel overview" aria-label="The season">
    <h2>{planner.season.species.name}</h2>
    if planner.season.is_example { <Welcome/> }
    <dl class="totals">
      <Total label="Laid" count={planner.eggs.count(egg => not egg.is_projected)}/>
      <Total label="Expected" count={planner.eggs.count(egg => egg.is_projected)}/>
      <Total label="Hatched" count={planner.eggs.count(egg => egg.outcome is :hatched(_))}/>
      <Total label="Failed" count={planner.eggs.count(egg => egg.outcome is :failed(_))}/>
    </dl>
    <section aria-label="Problems">
      <h3>"Needs attention"</h3>
      if planner.problems.is_empty() {
        <p class="all-clear">
          <Icon name={icons.circle_check}/>
          "Nothing overflows, and every foster pair in the plan will be ready."
        </p>
      }
      <ProblemList problems={planner.problems}/>
    </section>
    <NextMoves/>
    <details class="keys">
      <summary>"Keyboard"</summary>
      <shortcuts.Sheet commands={commands.all}/>
    </details>
  </aside>
}

view Welcome() {
  <p class="welcome">
    "Take a pair’s eggs away, and they lay again. "
    <b>"Click an egg’s bar"</b>
    " to send it to an incubator or a foster nest, or "
    <b>"drag a cut"</b>
    " to change the day. This season is made up. "
    <button class="link" on.click={editor.open(:new_season)}>"Start your own season"</button>
  </p>
}

view Total(label: Str, count: Int) {
  <div><dt>{label}</dt><dd>"{count}"</dd></div>
}
