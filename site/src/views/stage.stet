// The large panel, with a tab for each way of looking at the voyage.
import widgets/tabs
import ./chart { Chart }
import ./mailbag { Mailbag, Tally }
import ./star_map { StarMap }

table Sheet | title: Str {
  map       | "Star map"
  chart     | "Chart"
  mailbag   | "Mailbag"
}

pub view Stage() {
  var sheet = Sheet.map

  <div class="stage">
    <div class="stage-bar">
      <tabs.Tabs
        id="stage"
        aria-label="Views"
        items={Sheet.all}
        selected={@sheet}
        on.select={@sheet = value}
      >
        view label(item) { {item.title} }
      </tabs.Tabs>
      <Tally/>
    </div>
    <tabs.Panel id="stage">
      match @sheet {
        :map => <StarMap/>
        :chart => <Chart width={960.0} height={530.0}/>
        :mailbag => <Mailbag/>
      }
    </tabs.Panel>
  </div>
}
