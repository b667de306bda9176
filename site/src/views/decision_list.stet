// The panel that lists every decision, any of which can be undone.
import icons { Icon }
import ../rules/archive { Pair, Side }
import ../state/project
import ../state/review
import ../wording

pub view DecisionList() {
  live pairs = project.work.decisions.keys().reversed()

  <div class="leaf">
    <h2>
      if @pairs.is_empty() { "No decisions yet" } else { "Your decisions" }
    </h2>
    <p class="muted">"Undo any match, in any order, and both records are just as they were."</p>
    <ul tabindex="-1">
      for pair in @pairs key "{pair.first} {pair.second}" row_height 60 { <Decision pair={pair}/> }
    </ul>
  </div>
}

view Decision(pair: Pair) {
  first = wording.as_recorded(project.work.record(pair.first))

  <li class="decision">
    if project.work.matching.has(pair) {
      <span class="badge success">"Joined"</span>
    } else {
      <span class="badge">"Apart"</span>
    }
    <div>
      for side in Side.all {
        <p data-credit={side}>{wording.as_recorded(project.work.record(pair.on(side)))}</p>
      }
    </div>
    <button
      class="ghost small"
      aria-label="Undo {first}"
      on.click={if event.click_count < 2 { review.undo(pair) }}
    >
      <Icon name={icons.undo_2}/>"Undo"
    </button>
  </li>
}
