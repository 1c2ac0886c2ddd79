// The tabs beside the table.
import widgets/tabs
import /site/src/state/game
import /site/src/state/playback
import /site/src/state/shown
import ./evening { Evening }
import ./guests { Guests }
import ./prices { Prices }
import ./standings { Standings }
import ./story { Story }

table Panel | label: Str {
  story     | "Story"
  guests    | "Guests"
  standings | "Standings"
  evening   | "Evening"
  scoring   | "Scoring"
}

pub view Panels() {
  var open = Panel.story
  live offered = Panel.all.filter(panel => panel != :evening or game.round_count > 1)

  // The story keeps pace with the show, where the other panels would give its ending away.
  task follow_the_show {
    run while playback.phase == :playing

    @open = :story
  }

  task leave_a_panel_that_has_gone {
    run while not @offered.has(@open)

    @open = :story
  }

  <div class="panels stack">
    <tabs.Tabs
      id="panels"
      aria-label="About this whisper"
      items={@offered}
      selected={@open}
      on.select={@open = value}
    >
      view label(panel) { {panel.label} }
    </tabs.Tabs>
    <tabs.Panel id="panels">
      match @open {
        :story => <Story/>
        :guests => <Guests key={shown.round.id}/>
        :standings => <Standings/>
        :evening => <Evening/>
        :scoring => <Prices/>
      }
    </tabs.Panel>
  </div>
}
