// The panel beside the chart, with a tab for each kind of work.
import widgets/tabs
import ../state/project
import ../state/review { Panel }
import ./conflict_list { ConflictList }
import ./decision_list { DecisionList }
import ./matches { Matches }
import ./person { Person }
import ./strong_bar { StrongBar }

pub view SidePanel() {
  task start_at_the_top {
    restart on review.current, review.panel, review.person

    Window.scroll("scroller", 0, 0)
  }

  <aside>
    <tabs.Tabs
      id="work"
      class="tabs"
      aria-label="Work"
      items={Panel.all}
      selected={review.panel}
      on.select={review.show(value)}
    >
      view label(item) {
        "{item.label} "
        <span class="badge" class.danger={item == :conflicts and count_in(item) > 0}>
          "{count_in(item)}"
        </span>
      }
    </tabs.Tabs>
    <div id="scroller">
      <tabs.Panel id="work" class="panel">
        <StrongBar/>
        match review.panel {
          _ if review.person is some(id) => <Person key={id} id={id}/>
          :matches => <Matches/>
          :conflicts => <ConflictList/>
          :decisions => <DecisionList/>
        }
      </tabs.Panel>
    </div>
  </aside>
}

fn count_in(panel: Panel) -> Int {
  match panel {
    :matches => project.proposed.size
    :conflicts => project.unsettled.size
    :decisions => project.work.decisions.size
  }
}
