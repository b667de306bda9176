// Joins two family trees outward from a shared ancestor. README.md has a map of the code.
import widgets/dialog
import ./evidence/profiles
import ./evidence/strong_matches
import ./rules/merge
import ./state/keys
import ./state/project
import ./state/review
import ./views/matches
import ./views/preview
import ./views/strong_bar
import ./views/welcome { Opening, Welcome }
import ./views/workspace { Workspace }

// Only the members join two records: by the Same person button, by the Y key, by the button for the
// Strong matches, or by opening work that they saved. The first screen's picture joins two invented
// trees of its own.
claim never uses merge.Merge.accept except [
  project.accept,
  strong_matches.join_strong,
  preview.stages,
]

claim never uses project.accept except [review.accept]
claim never uses review.accept except [matches.AcceptButton, keys.press]
claim never uses strong_matches.join_strong except [project.join_strong]
claim never uses project.join_strong except [review.join_strong]
claim never uses review.join_strong except [strong_bar.JoinButton]
claim never uses merge.Merge.resume except [project.Saved.resume]

// Namesakes of different generations are joined only after a warning.
claim before project.accept(pair, _) {
  profiles.are_generations_apart(pair: pair) returned false or dialog.confirm returned true
}

// The trees never leave the browser, but as a file that the members download.
claim never uses network

view Page() {
  <div on.keydown={keys.press(event)}>
    if project.is_opening {
      <Opening/>
    } else if project.is_started {
      <Workspace/>
    } else {
      <Welcome/>
    }
    <dialog.ConfirmDialog/>
  </div>
}
