// The written records, beneath the stage.
import widgets/tabs
import ./chronicle { Chronicle }
import ./roll { Roll }

table Record | label: Str {
  chronicle  | "Chronicle"
  roll       | "Family roll"
}

pub view Records() {
  var shown = Record.chronicle

  <section class="records" aria-label="Records">
    <tabs.Tabs
      id="records"
      aria-label="Records"
      items={Record.all}
      selected={@shown}
      on.select={@shown = value}
    >
      view label(record) { {record.label} }
    </tabs.Tabs>
    <tabs.Panel id="records">
      match @shown {
        :chronicle => <Chronicle/>
        :roll => <div class="card"><Roll/></div>
      }
    </tabs.Panel>
  </section>
}
