// All that the page has to say about the plan.
import widgets/tabs
import ../state/advice
import ../state/plan
import ./checklist { Checklist }
import ./matrix { Matrix }
import ./problems { Problems }
import ./verdict { Verdict }

table Tab   | label: Str {
  problems  | "Problems"
  checklist | "Setup checklist"
}

pub view Sidebar() {
  var open = Tab.problems

  fn show(tab: Tab) {
    @open = tab

    // The board mustn't preview one wiring beside the checklist for another.
    if tab == :checklist { advice.dismiss() }
  }

  <aside>
    <hgroup>
      <h2>
        "Who hears what" if plan.rig.scenes.size > 1 { " in {plan.scene.name}" }
      </h2>
      <p class="muted">"Press a cell to say what you want."</p>
    </hgroup>
    <Matrix/>
    <tabs.Tabs
      id="report"
      class="tabs"
      aria-label="Report"
      items={Tab.all}
      selected={@open}
      on.select={show(value)}
    >
      view label(tab) { {tab.label} }
    </tabs.Tabs>
    <tabs.Panel id="report" class="panel">
      match @open {
        :problems => {
          <Verdict/>
          <Problems/>
        }
        :checklist => <Checklist/>
      }
    </tabs.Panel>
  </aside>
}
