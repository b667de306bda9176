// The button that joins all the Strong matches, and how many it joined. They share one row, so the
// second half of a double click lands here even if the button has gone.
import icons { Icon }
import ../state/project
import ../state/review

pub view StrongBar() {
  live is_offered = review.is_asking and project.joined_count > 0 and review.strong_count >= 2

  <div class="bar" class.in-use={@is_offered or review.just_joined is not none}>
    <p role="status">
      // The key has a screen reader say it again when two presses join the same number.
      if review.just_joined is some(count) {
        <span key={project.joined_count}>"Joined {count.with_noun("match", "matches")}."</span>
      }
    </p>
    if @is_offered { <JoinButton/> }
  </div>
}

// This is a view of its own so that app.stet's claim can name it. Neither a double click nor a key
// that's held down goes on to the matches that the first press brought up.
view JoinButton() {
  <button
    on.click={if event.click_count < 2 { review.join_strong() }}
    on.keydown.enter={if event.repeat { event.prevent_default() }}
  >
    <Icon name={icons.list_checks}/>"Join {review.strong_count.with_commas()} strong matches"
  </button>
}
