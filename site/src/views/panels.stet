// The tabs beside the table.
import widgets/tabs
import /site/src/state/game
import /site/src/state/playback
import ./guests { Guests }
import ./prices { Prices }
import ./scoreboard { Scoreboard }
import ./story { Story }

table Panel | label: Str {
  story     | "Story"
  guests    | "Guests"
  standings | "Standings"
  scoring   | "Scoring"
}

pub view Panels() {
  var open = Panel.story

  // The story keeps pace with the show, where the other panels would give its ending away.
  task follow_the_show {
    run while playback.phase == :playing

    @open = :story
  }

  <div class="panels stack">
    <tabs.Tabs
      id="panels"
      aria-label="About this whisper"
      items={Panel.all}
      selected={@open}
      on.select={@open = value}
    >
      view label(panel) { {panel.label} }
    </tabs.Tabs>
    <tabs.Panel id="panels">
      match @open {
        :story => <Story/>
        :guests => <Guests key={game.round.id}/>
        :standings => <Scoreboard/>
        :scoring => <Prices/>
      }
    </tabs.Panel>
  </div>
}
