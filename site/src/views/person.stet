// One person of the joined tree, with the source of each detail.
import icons { Icon }
import ../evidence/comparison { rows_for }
import ../rules/archive { Pair }
import ../rules/details { Detail, details_of, name_of, notes_of }
import ../rules/joined { Credit, Link }
import ../rules/marriages { marriage_details }
import ../rules/record { Id, Role }
import ../state/project
import ../state/review
import ../wording
import ./credit { Source }
import ./match_finder { MatchFinder }
import ./versions { SideBySide }

pub view Person(id: Id) {
  <article class="leaf">
    <header>
      <h2>{name_of(project.work, id)}</h2>
      <button class="ghost small" autofocus on.click={review.close_person()}>
        <Icon name={icons.x}/>"Close"
      </button>
    </header>
    <Facts id={id}/>
    for link in joined.spouses(project.work, id) key link.person {
      <Marriage id={id} spouse={link.person}/>
    }
    <Family id={id}/>
    if joined.pair_of(project.work, id) is some(pair) {
      <BothRecords pair={pair}/>
    } else {
      <MatchFinder id={id}/>
    }
  </article>
}

view Entry(label: Str, source: Credit, is_aside: Bool = false, children: view()) {
  <li class.aside={is_aside}>
    <small>"{label} "</small><span>children() " "</span><Source credit={source}/>
  </li>
}

view Facts(id: Id) {
  <section>
    <h3 class="eyebrow">"What's known, and from whom"</h3>
    <ul class="facts">
      <Details found={details_of(project.work, id)}/>
      for note in notes_of(project.work, id) key note.text {
        <Entry label="Note" source={note.credit}>{note.text}</Entry>
      }
    </ul>
  </section>
}

view Details(found: [Detail]) {
  for detail in found {
    <Entry label={detail.fact.label} source={detail.kept.credit}>
      {wording.fact_in_words(detail.fact, detail.kept.text)}
    </Entry>
    if detail.other is some(other) {
      <Entry label={wording.other_version(detail.standing)} source={other.credit} is_aside={true}>
        {wording.fact_in_words(detail.fact, other.text)}
      </Entry>
    }
  }
}

view Marriage(id: Id, spouse: Id) {
  live found = marriage_details(project.work, id, spouse)

  if not @found.is_empty() {
    <section class="marriage">
      <h3 class="eyebrow">{wording.marriage_to(project.work, spouse)}</h3>
      <ul class="facts"><Details found={@found}/></ul>
    </section>
  }
}

view Family(id: Id) {
  <section>
    <h3 class="eyebrow">"Family"</h3>
    <ul class="family">
      for role in Role.all {
        kept = joined.parent(project.work, id, role)
        if kept is some(link) { <Relative label={role.label} link={link}/> }
        for link in joined.unchosen_parents(project.work, id, role) key link.person {
          <Relative
            label={if kept is none { "{role.label}?" } else { "Set aside" }}
            link={link}
            is_aside={kept is not none}
          />
        }
      }
      for link in joined.spouses(project.work, id) key link.person {
        <Relative label="Spouse" link={link}/>
      }
      for link in joined.children(project.work, id) key link.person {
        <Relative label="Child" link={link}/>
      }
    </ul>
  </section>
}

view Relative(label: Str, link: Link, is_aside: Bool = false) {
  <Entry label={label} source={link.credit} is_aside={is_aside}>
    <button class="link" on.click={review.open_person(link.person)}>
      {wording.name_and_years(project.work, link.person)}
    </button>
  </Entry>
}

view BothRecords(pair: Pair) {
  live rows = rows_for(project.work, project.known, pair)

  <details>
    <summary>"Choose between the two records"</summary>
    <div>
      <SideBySide rows={@rows} ticks={:on_match(pair)}/>
    </div>
  </details>
  <div>
    <button on.click={review.undo(pair)}><Icon name={icons.undo_2}/>"Undo this match"</button>
  </div>
}
