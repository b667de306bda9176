// Each researcher's version of something, side by side, with a choice where they differ.
import icons { Icon }
import ../evidence/comparison { Row }
import ../rules/archive { Pair, Side }
import ../state/project
import ../wording
import ./credit { Source }

pub view Heads() {
  <div class="versions heads"><span></span><Source credit={:first}/><Source credit={:second}/></div>
}

// Names the spouse above the first row about each marriage.
pub view MarriageHeading(rows: [Row], row: Row) {
  if row.topic.spouses() is some(spouses)
      and rows.first_where(it => it.topic.spouses() == spouses) == row {
    <p class="whom">{wording.marriage_to(project.work, spouses.first)}</p>
  }
}

// Pressing the version that was chosen takes the choice back.
pub view Versions(row: Row, choice: Side?, on.choose: Side?) {
  <div
    class="versions"
    class.conflict={row.is_conflict and choice is none}
    role="group"
    aria-label={row.topic.label()}
  >
    <span class="topic">
      {row.topic.label()} if row.is_conflict { <span class="sr-only">", in conflict"</span> }
    </span>
    for side in Side.all {
      text = if side == :first { row.first } else { row.second }
      is_kept = (choice else row.fuller) == side
      if row.is_conflict or row.fuller is not none {
        <button
          class="plain version"
          data-credit={side}
          aria-pressed={is_kept}
          on.click={
            if event.click_count < 2 {
              on.choose(if choice == side { none } else { side })
            }
          }
        >
          <span class="sr-only">"{project.researcher(side)}: "</span>{text}
          <Icon name={if is_kept { icons.circle_check } else { icons.circle }}/>
        </button>
      } else {
        <span class="version" class.muted={text.is_empty()}>
          if text.is_empty() { "—" } else { {text} }
        </span>
      }
    }
  </div>
}

pub view Notes(pair: Pair) {
  if Side.all.any(side => not project.work.record(pair.on(side)).notes.is_empty()) {
    <div class="versions notes">
      <span class="topic">"Notes"</span>
      for side in Side.all {
        <div>
          for at, note in project.work.record(pair.on(side)).notes key at { <p>{note}</p> }
        </div>
      }
    </div>
  }
}
