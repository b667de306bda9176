// The first screen, where the trees are chosen.
import icons { Icon }
import ../examples { Example }
import ../state/project
import ../state/saving
import ./preview { Preview }
import ./tree_loader { TreeLoader }

// Nothing can be started from here, so nothing can take the saved work's place.
pub view Opening() {
  <main><p class="muted" role="status">"Opening any saved work…"</p></main>
}

pub view Welcome() {
  <main>
    if project.has_damaged_save {
      <p class="alert warning unsaved" role="alert">
        "The work that was saved in this browser is damaged, and couldn't be opened."
      </p>
    } else if saving.is_unavailable {
      <p class="alert warning unsaved" role="alert">
        "This browser wouldn't open its storage. If you have work saved here, reload to try again."
      </p>
    }
    <header>
      <div>
        <p class="eyebrow">"For clans in which everyone is called Donald"</p>
        <h1>"Two family trees, joined"</h1>
        <p class="lead">
          "Confirm one ancestor in common, and work outward through parents, spouses and children. "
          "You end with one tree that remembers whose research supplied every detail."
        </p>
      </div>
      <Preview/>
    </header>
    <section>
      <h2>"Try two invented trees"</h2>
      <div class="examples">
        for example in Example.all {
          <button
            class="plain example"
            aria-label={example.title}
            on.click={project.start(example.archive())}
          >
            <span class="cloth" data-credit="both"></span>
            <span><strong>{example.title}</strong>{example.story}</span>
            <Icon name={icons.arrow_right}/>
          </button>
        }
      </div>
    </section>
    <section>
      <h2>"Or bring your own " <small>"They never leave this browser."</small></h2>
      <TreeLoader/>
    </section>
  </main>
}
