// The form in which two members load their own files.
import icons { Icon }
import uploads
import ../gedcom/encodings
import ../gedcom/reader { Problem, Reading }
import ../rules/archive { Archive, Side, Tree }
import ../rules/joined { Credit }
import ../state/project
import ./credit { Swatch }

data Upload { researcher: Text = "", file_name: Text = "", reading: Reading? = none }

// A name that was typed is used in place of the one in the file.
fn Upload.name(self) -> Text {
  if @researcher.is_blank() { @reading?.tree.researcher else "" } else { @researcher.trim() }
}

fn Upload.tree(self) -> Tree? { Tree { ..(try @reading).tree, researcher: @name() } }

pub view TreeLoader() {
  var first = Upload {}
  var second = Upload {}
  live has_both = @first.reading is not none and @second.reading is not none
  live names_clash = @has_both and @first.name() == @second.name()

  fn start() {
    if @names_clash { return }
    (a, b) = (@first.tree() else return, @second.tree() else return)
    project.start(Archive.of(a, b) else panic("the reader makes only sound links"))
  }

  <form on.submit={start()}>
    <div class="slots">
      <Slot side={:first} upload={edit @first}/>
      <Slot side={:second} upload={edit @second}/>
    </div>
    if @names_clash {
      <p class="alert warning" role="alert">
        "Give the two researchers different names, so that their work can be told apart."
      </p>
    }
    <div class="row">
      <button class.primary={@has_both} disabled={not @has_both or @names_clash}>
        "Compare the trees"
      </button>
      <small class="muted">
        "No file to hand? Download "
        <a href="/examples/morag.ged" download="morag.ged">"Morag's"</a>
        " and " <a href="/examples/calum.ged" download="calum.ged">"Calum's"</a> "."
      </small>
    </div>
  </form>
}

view Slot(side: Side, edit upload: Upload) {
  var problem: Text? = none

  action open(files: List<File>) {
    restart if running

    file = files.first() else return
    name = Files.name(file)
    text = encodings.decode((await Files.read_bytes(file)) else [])
    @upload.reading = reader.read_tree(text, name.cut_last('.').0) catch refusal {
      (@problem, @upload.reading) = (explain(name, refusal), none)
      return
    }

    (@problem, @upload.file_name) = (none, name)
  }

  <uploads.DropZone class="slot" data-credit={side} on.files={open(value)}>
    <h3><Swatch credit={Credit.of(side)}/>"The {side.name} tree"</h3>
    if @upload.reading is some(reading) {
      <p class="loaded">
        "{@upload.file_name}: {reading.tree.records.size.with_noun("person", "people")}"
      </p>
      <label>
        "Whose research is the {side.name} tree?"
        <input
          value={edit @upload.researcher}
          placeholder={reading.tree.researcher}
          maxlength="30"
        />
      </label>
      <Warnings warnings={reading.warnings}/>
    } else {
      <p class="muted">"Drop a GEDCOM file (.ged) here."</p>
    }
    if @problem is some(message) { <p class="alert danger" role="alert">{message}</p> }
    <uploads.FileButton accept=".ged,.gedcom" multiple={false} on.files={open(value)}>
      <Icon name={icons.folder_open}/>"Choose the {side.name} file"
    </uploads.FileButton>
  </uploads.DropZone>
}

view Warnings(warnings: [Text]) {
  if not warnings.is_empty() {
    <details>
      <summary>"{warnings.size.with_noun("link", "links")} left out"</summary>
      for at, warning in warnings key at { <p>{warning}</p> }
    </details>
  }
}

fn explain(file: Str, problem: Problem) -> Text {
  match problem {
    :nobody => "Nobody was found in {file}. Export the tree as GEDCOM, and try that file."
    :own_ancestor(name) => "In {file}, {name} is their own ancestor. Mend that, and load it again."
  }
}
