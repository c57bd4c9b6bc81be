// The commissioner's desk: the tally, a choice of papers, and the next step.
import widgets/tabs
import ../attention { Paper }
import ../post
import ../session
import ./articles { Articles }
import ./inbox { Inbox }
import ./next_step { NextStep }
import ./register { Register }
import ./report { Report }
import ./tally { Tally }

pub view Desk() {
  // Only the treaty is shown during an eruption, since the rest isn't known until it's over.
  live papers = Paper.all.filter(one => one != :report or session.has_report)
  live paper = if session.is_erupting or not @papers.has(attention.paper) {
    Paper.treaty
  } else {
    attention.paper
  }

  live closed_tabs: List<Int> = if session.is_erupting { [1, 2] } else { [] }
  live is_flagged = session.settled.legs.any(leg => leg is :flagged(_))

  <section class="desk" aria-label="The commissioner’s desk">
    <Tally/>
    <tabs.Tabs
      id="papers"
      aria-label="Papers"
      items={@papers}
      selected={@paper}
      disabled={@closed_tabs}
      on.select={attention.turn_to(value)}
    >
      view label(choice) {
        match choice {
          :treaty => {
            "Treaty"
            if @is_flagged { <span class="badge danger">"flagged"</span> }
          }
          :letters => {
            "Letters"
            if not post.all.is_empty() { <span class="badge">"{post.all.size}"</span> }
          }
          :families => "Families"
          :report => "Report"
        }
      }
    </tabs.Tabs>
    <tabs.Panel id="papers" class="papers" key={(@paper, session.generation)}>
      match @paper {
        :treaty => <Articles/>
        :letters => <Inbox/>
        :families => <Register/>
        :report => <Report/>
      }
    </tabs.Panel>
    <NextStep/>
  </section>
}
