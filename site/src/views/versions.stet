// Each researcher's version of something, side by side, with a choice where they differ.
import icons { Icon }
import ../evidence/comparison { Row }
import ../rules/archive { Pair, Side }
import ../rules/merge { Topic }
import ../state/project
import ../state/review
import ../wording
import ./credit { Source }

// Ticks on the question that's being asked wait for its answer, and those on a match settle it.
pub type Ticks = on_question | on_match(Pair)

fn Ticks.choice(self, topic: Topic) -> Side? {
  match self {
    :on_question => review.choices.get(topic)
    :on_match(pair) => project.work.choice(pair, topic)
  }
}

fn Ticks.choose(self, topic: Topic, side: Side?) {
  match self {
    :on_question => review.choose(topic, side)
    :on_match(pair) => project.settle(pair, topic, side)
  }
}

pub view SideBySide(rows: [Row], ticks: Ticks, names_spouses: Bool = true) {
  <div class="versions heads"><span></span><Source credit={:first}/><Source credit={:second}/></div>
  for row in rows {
    if names_spouses { <MarriageHeading rows={rows} row={row}/> }
    <Versions
      row={row}
      choice={ticks.choice(row.topic)}
      on.choose={ticks.choose(row.topic, value)}
    />
  }
}

// Names the spouse above the first row about each marriage.
view MarriageHeading(rows: [Row], row: Row) {
  if row.topic.spouses() is some(spouses)
      and rows.first_where(it => it.topic.spouses() == spouses) == row {
    <p class="whom">{wording.marriage_to(project.work, spouses.first)}</p>
  }
}

// Pressing the version that was chosen takes the choice back.
view Versions(row: Row, choice: Side?, on.choose: Side?) {
  <div
    class="versions"
    class.conflict={row.is_conflict and choice is none}
    role="group"
    aria-label={row.topic.label()}
  >
    <span class="topic">
      {row.topic.label()} if row.is_conflict { <span class="sr-only">", in conflict"</span> }
    </span>
    for side in Side.all {
      text = if side == :first { row.first } else { row.second }
      is_kept = (choice else row.fuller) == side
      if row.is_conflict or row.fuller is not none {
        <button
          class="plain version"
          data-credit={side}
          aria-pressed={is_kept}
          on.click={
            if event.click_count < 2 {
              on.choose(if choice == side { none } else { side })
            }
          }
        >
          <span class="sr-only">"{project.researcher(side)}: "</span>{text}
          <Icon name={if is_kept { icons.circle_check } else { icons.circle }}/>
        </button>
      } else {
        <span class="version" class.muted={text.is_empty()}>
          if text.is_empty() { "—" } else { {text} }
        </span>
      }
    }
  </div>
}

pub view Notes(pair: Pair) {
  if Side.all.any(side => not project.work.record(pair.on(side)).notes.is_empty()) {
    <div class="versions notes">
      <span class="topic">"Notes"</span>
      for side in Side.all {
        <div>
          for at, note in project.work.record(pair.on(side)).notes key at { <p>{note}</p> }
        </div>
      }
    </div>
  }
}
