// The screen on which the trees are joined.
import icons { Icon }
import router
import widgets/dialog
import widgets/tabs
import ../rules/joined { Credit }
import ../state/project
import ../state/review
import ../state/saving
import ./chart { Chart }
import ./credit { Swatch, credit_name }
import ./register { Register }
import ./side_panel { SidePanel }

pub view Workspace() {
  task guard_unsaved_work {
    run while saving.has_failed

    await router.ask_before_leaving("This browser couldn't save your work. Leave anyway?")
  }

  <div class="workspace">
    <header>
      <h1>"Two family trees, joined"</h1>
      <Tally/>
      <div class="tools">
        <UndoButton/>
        <button
          class="ghost"
          aria-label="Download"
          disabled={project.joined_count == 0}
          on.click={project.download()}
        >
          <Icon name={icons.download}/><span class="wide-only">"Download"</span>
        </button>
        <button class="ghost" aria-label="Start over" on.click={await start_over()}>
          <Icon name={icons.house}/><span class="wide-only">"Start over"</span>
        </button>
      </div>
      if saving.has_failed {
        <p class="alert warning unsaved" role="alert">
          "This browser couldn't save your work. Download the tree before you leave."
        </p>
      }
      if saving.have_tabs_clashed { <ClashWarning/> }
    </header>
    <main>
      <Stage/>
      <SidePanel/>
    </main>
  </div>
}

view ClashWarning() {
  <p class="alert warning unsaved" role="alert">
    "Two tabs saved at the same moment, and only one's answers were kept. Check the latest under Decisions. "
    <button class="small" on.click={saving.forget_clash()}>"Dismiss"</button>
  </p>
}

table Display | label: Str {
  chart       | "Chart"
  people      | "People"
}

view Stage() {
  var display = Display.chart

  <section class="stage">
    <tabs.Tabs
      id="display"
      class="tabs"
      aria-label="Show"
      items={Display.all}
      selected={@display}
      on.select={@display = value}
    >
      view label(item) { {item.label} }
    </tabs.Tabs>
    <tabs.Panel id="display" class="shown">
      if @display == :chart { <Chart/> } else { <Register/> }
    </tabs.Panel>
  </section>
}

view UndoButton() {
  pair = review.last_decided else return
  label = if project.work.matching.has(pair) { "Undo last match" } else { "Undo last rejection" }

  <button class="ghost" aria-label={label} on.click={review.undo_last()}>
    <Icon name={icons.undo_2}/><span class="wide-only">{label}</span>
  </button>
}

view Tally() {
  <ul class="tally" aria-label="People by source">
    for source in [Credit.first, :both, :second] {
      <li>
        <Swatch credit={source}/>
        <span>
          <strong>"{project.count_from(source).with_commas()} "</strong>
          if source == :both { "in both" } else { "only {credit_name(source)}'s" }
        </span>
      </li>
    }
  </ul>
}

fn start_over() {
  if not project.work.decisions.is_empty() {
    detail = "Both trees and all your decisions will be cleared from this browser."
    if not await dialog.confirm(
      "Start over?",
      detail: detail,
      accept: "Clear them",
      is_destructive: true,
    ) {
      return
    }
  }

  project.close()
}
