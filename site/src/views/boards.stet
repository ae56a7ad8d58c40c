// The tabs under the timeline.
import widgets/tabs
import ./bracket { Bracket }
import ./news { Announcements }
import ./pools { Pools }
import ./queue { Queue }

table Board | title: Str {
  pools     | "Pools"
  knockout  | "Knockout"
  queue     | "Queue"
  log       | "Log"
}

pub view Boards() {
  var board = Board.pools

  <section class="panel boards">
    <tabs.Tabs
      id="boards"
      aria-label="Boards"
      items={Board.all}
      selected={@board}
      on.select={@board = value}
    >
      view label(tab) { {tab.title} }
    </tabs.Tabs>
    <tabs.Panel id="boards">
      match @board {
        :pools => <Pools/>
        :knockout => <Bracket/>
        :queue => <Queue/>
        :log => <Announcements/>
      }
    </tabs.Panel>
  </section>
}
