// Joins two family trees outward from a shared ancestor. README.md has a map of the code.
import widgets/dialog
import ./state/keys
import ./state/project
import ./views/welcome { Welcome }
import ./views/workspace { Workspace }

view Page() {
  <div on.keydown={keys.press(event)}>
    if project.is_started { <Workspace/> } else { <Welcome/> }
    <dialog.ConfirmDialog/>
  </div>
}
