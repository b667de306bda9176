// The panel in which conflicting facts are settled.
import ../evidence/comparison { rows_for }
import ../evidence/conflicts { disputes }
import ../rules/archive { Pair }
import ../rules/record { Id }
import ../state/project
import ../state/review
import ../wording
import ./versions { Notes, SideBySide }

// A conflict stays in its place once it's settled, so that the choice can be changed.
pub view ConflictList() {
  live listed = disputes(project.work, project.known)

  <div class="leaf">
    if @listed.is_empty() {
      <h2>"No conflicts"</h2>
      <p class="muted">"When the two records of a joined person disagree, you settle it here."</p>
    } else {
      <h2>
        if project.unsettled.is_empty() {
          "All settled"
        } else {
          "{project.unsettled.size.with_noun("conflict", "conflicts")} to settle"
        }
      </h2>
      <p class="muted">
        "Choose the version to keep. The other stays on file, under its researcher's name."
      </p>
    }
    for dispute in @listed key dispute {
      <DisputeCard pair={dispute.pair} spouses={dispute.spouses}/>
    }
    if project.unsettled.is_empty() and project.joined_count > 0 {
      <button class="primary onward" on.click={review.show(:matches)}>
        if review.current is none { "Finish" } else { "Back to the matches" }
      </button>
    }
  </div>
}

view DisputeCard(pair: Pair, spouses: Pair?) {
  live rows = rows_for(project.work, project.known, pair)
    .filter(row => row.is_conflict and row.topic.spouses() == spouses)

  <section class="dispute">
    <h3>
      <PersonLink id={pair.first}/>
      if spouses is some(other) { " and " <PersonLink id={other.first}/> }
    </h3>
    <div>
      <SideBySide rows={@rows} ticks={:on_match(pair)} names_spouses={false}/>
      <Notes pair={pair}/>
    </div>
  </section>
}

view PersonLink(id: Id) {
  <button class="link" on.click={review.open_person(id)}>
    {wording.name_and_years(project.work, id)}
  </button>
}
