// What the panel of matches shows when there's nothing left to ask.
import icons { Icon }
import ../rules/details { details_of }
import ../rules/joined { Credit }
import ../rules/marriages { details_of_marriages_under }
import ../state/project
import ../state/review
import ./credit { Source }

pub view Finish() {
  <div class="leaf finish">
    if project.joined_count == 0 {
      <h2>"Who do these trees share?"</h2>
      <p>
        "No likely ancestor in common was found. If you know of one, click them in the chart or the list of people, and search for them in the other tree."
      </p>
    } else if not project.unsettled.is_empty() {
      <h2>"No more matches to review"</h2>
      <p>
        "The two trees still disagree about {project.unsettled.size.with_noun("thing", "things")}."
      </p>
      <button class="primary" on.click={review.show(:conflicts)}>"Settle the conflicts"</button>
    } else {
      <div class="cloth" data-credit="both"></div>
      <h2>"Two trees are now one"</h2>
      <p>
        "It has {project.people_count.with_noun("person", "people")}. "
        "{project.researcher(:first)} gains {project.count_from(:second)} of them, "
        "and {project.researcher(:second)} gains {project.count_from(:first)}."
      </p>
      <Contributions/>
      <button class="primary" on.click={project.download()}>
        <Icon name={icons.download}/>"Download the joined tree"
      </button>
      <p class="muted">"It's a GEDCOM file, in which each detail cites its researcher."</p>
    }
  </div>
}

view Contributions() {
  live credits = joined.people(project.work).flat_map(
    id => (details_of(project.work, id) + details_of_marriages_under(project.work, id)).map(
      it => it.kept.credit
    )
  )

  <section>
    <h3 class="eyebrow">"Who supplied the facts that were kept"</h3>
    <ul class="shares">
      for source in [Credit.first, :both, :second] {
        <li>
          <strong>"{@credits.count(it => it == source).with_commas()} "</strong>
          <Source credit={source}/>
        </li>
      }
    </ul>
  </section>
}
