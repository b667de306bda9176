// Looks in the other tree for a match that the page hasn't proposed.
import text_search
import widgets/combobox
import ../evidence/profiles { share_a_name, years_apart }
import ../rules/archive { Pair }
import ../rules/record { Id }
import ../state/project
import ../state/review
import ../wording

const options_shown = 30

pub view MatchFinder(id: Id) {
  var query = ""
  live other_tree = "{project.researcher(project.work.archive().side_of(id).other())}'s tree"
  live options = candidates(id, @query)

  <section>
    <h3 class="eyebrow">"Is this person in {@other_tree} too?"</h3>
    <combobox.Combobox
      aria-label="Search {@other_tree}"
      placeholder="Search {@other_tree}"
      text={@query}
      options={@options}
      on.input={@query = value}
      on.pick={review.pick(Pair.of(id, value))}
    >
      view row(other) { {wording.as_recorded(project.work.record(other))} }
    </combobox.Combobox>
  </section>
}

// Those of the same name come first, and then the nearest in age.
fn candidates(id: Id, query: Str) -> List<Id> {
  both = project.work.archive()
  words = query.words().list()
  var found = List<Id>()
  for other, person in both.records {
    if both.side_of(other) == both.side_of(id) { continue }
    label = wording.as_recorded(person)
    if words.all(word => text_search.contains(label, word)) { found.push(other) }
  }

  found.sort_by(other => {
    pair = Pair.of(id, other)
    (not share_a_name(project.known, pair), years_apart(project.known, pair))
  })

  found.truncate(options_shown)
  found
}
