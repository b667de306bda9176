// Asks whether two records are one person, and lays out the evidence.
import ../evidence/clues { Clue, Strength, assess }
import ../evidence/comparison { rows_for }
import ../evidence/namesakes { namesakes_of }
import ../rules/archive { Pair, Side }
import ../rules/joined
import ../state/project
import ../state/review
import ../wording
import ./credit { Swatch }
import ./versions { Notes, SideBySide }

pub view Question(pair: Pair) {
  live weighed = assess(project.work, project.known, pair)
  live rows = rows_for(project.work, project.known, pair)
  live route = project.proposed.first_where(it => it.pair == pair)?.route

  <header aria-live="polite">
    <p class="route">
      <span class="badge strength {tone(@weighed.strength)}">{@weighed.strength.label}</span>
      <span class="muted">
        if @route is some(route) {
          {wording.route_in_words(project.work, route)}
        } else {
          "Chosen by you"
        }
      </span>
    </p>
    <h2>
      "Is " <span data-credit="first">{whose(pair, :first)}</span> " also "
      <span data-credit="second">{whose(pair, :second)}</span> "?"
    </h2>
  </header>
  <div>
    <SideBySide rows={@rows} ticks={:on_question}/>
    <Notes pair={pair}/>
    if @rows.any(row => row.is_conflict) {
      <p class="hint muted">"Where they disagree, tick the version to keep."</p>
    }
  </div>
  <Evidence found={@weighed.clues}/>
  <Namesakes pair={pair}/>
}

fn whose(pair: Pair, side: Side) -> Text {
  person = project.work.record(pair.on(side))
  "{project.researcher(side)}'s {if person.given.is_empty() { person.name() } else { person.given }}"
}

table tone(strength: Strength) -> Literal {
  :strong            => "success"
  :likely            => "primary"
  :doubtful          => "warning"
  :generations_apart => "danger"
}

fn weight_in_words(weight: Int) -> Text {
  if weight == 0 { return "?" }
  if weight < 0 { "−{-weight}" } else { "+{weight}" }
}

// Objections come first, since they're the easiest to miss.
view Evidence(found: [Clue]) {
  <section>
    <h3 class="eyebrow">"The evidence"</h3>
    if found.is_empty() {
      <p class="muted">"These records have nothing to compare."</p>
    }
    <ul class="clues">
      for at, clue in found.sorted_by(it => (it.weight > 0, -it.weight.abs())) key at {
        <li class.against={clue.weight <= 0}>
          <b>"{weight_in_words(clue.weight)} "</b>
          <span>{clue.text}</span>
        </li>
      }
    </ul>
  </section>
}

const namesakes_shown = 6

view Namesakes(pair: Pair) {
  live found = namesakes_of(project.work, project.known, pair, namesakes_shown)

  if not @found.is_empty() {
    <section>
      <h3 class="eyebrow">"Namesakes in other generations, kept apart"</h3>
      <div class="namesakes">
        for namesake in @found {
          <button class="small" on.click={review.pick(namesake.instead)}>
            <Swatch credit={joined.credit_for(project.work, namesake.id)}/>
            "{namesake.kinship?.word else "namesake"}, {wording.lifespan(project.work, namesake.id)}"
          </button>
        }
      </div>
    </section>
  }
}
