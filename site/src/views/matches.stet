// The panel in which proposed matches are accepted or rejected.
import icons { Icon }
import ../rules/archive { Pair }
import ../state/project
import ../state/review
import ../wording
import ./finish { Finish }
import ./question { Question }

const others_shown = 8

pub view Matches() {
  if review.current is some(pair) {
    <div class="asking">
      <div class="leaf">
        if project.joined_count == 0 {
          <p class="begin">
            <strong>"First, confirm one ancestor in common. "</strong>
            "Here's a suggestion. To match someone else, click them in the chart."
          </p>
        }
        <Question pair={pair}/>
        <Others current={pair}/>
      </div>
      <Answers/>
    </div>
  } else {
    <Finish/>
  }
}

view Others(current: Pair) {
  live others = review.queue.filter(it => it.pair != current)

  if not @others.is_empty() {
    <section>
      <h3 class="eyebrow">
        if project.joined_count == 0 { "Or begin with" } else { "Also proposed" }
      </h3>
      <div>
        for other in @others[..min(@others.size, others_shown)] {
          <button class="plain other" on.click={review.pick(other.pair)}>
            <span>{wording.name_and_years(project.work, other.pair.first)}</span>
            <small class="muted">" {other.strength.label}"</small>
          </button>
        }
      </div>
    </section>
  }
}

// The second half of a double click would answer a question that nobody has read.
view Answers() {
  <footer>
    if review.refusal is some(reason) {
      <p class="refusal" role="alert">{wording.refusal_in_words(project.work, reason)}</p>
    }
    <AcceptButton/>
    <button on.click={if event.click_count < 2 { review.reject() }}>
      <Icon name={icons.x}/>"Different people" <Key letter="N"/>
    </button>
    <button
      class="ghost"
      disabled={review.queue.map(it => some(it.pair)) == [review.current]}
      on.click={review.postpone()}
    >
      "Later" <Key letter="L"/>
    </button>
  </footer>
}

// This is a view of its own so that app.stet's claim can name it, and no other button.
view AcceptButton() {
  <button
    class="primary"
    disabled={review.refusal is not none}
    on.click={if event.click_count < 2 { review.accept() }}
  >
    <Icon name={icons.check}/>"Same person" <Key letter="Y"/>
  </button>
}

view Key(letter: Str) { <kbd class="wide-only" aria-hidden="true">{letter}</kbd> }
