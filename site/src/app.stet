import widgets/dialog
import widgets/shortcuts
import ./briefing { Briefing }
import ./buttons { MuteButton, TapButton, ignore_lift_in_pause }
import ./closing { Diagram, Summary }
import ./desk { Desk }
import ./game
import ./keys
import ./sound
import ./speaker { BrowserSpeaker, Speaker }
import ./stage { Stage }

with Speaker = BrowserSpeaker {}

// Every sound goes through the one function that heeds Mute.
claim never uses Speaker except [sound.play]

view Page() {
  <main
    class="dark is-{game.phase.name}"
    on.keydown={keys.press(event)}
    on.keyup={keys.release(event)}
  >
    <div class="panel" on.touchend={ignore_lift_in_pause(event)}>
      match game.phase {
        :briefing => <Briefing/>
        :playing | :paused => <Desk/>
        :closing => <Summary/>
      }
    </div>
    if game.phase == :closing {
      <Diagram/>
    } else {
      <div class="stage" on.touchend={ignore_lift_in_pause(event)}><Stage/></div>
    }
    if game.phase == :paused { <PauseDialog/> }
  </main>
}

// The Escape that opened it may still be down, and its repeats mustn't close it again.
view PauseDialog() {
  <dialog.Dialog
    aria-label="Paused"
    on.close={game.resume()}
    on.keydown={if event.repeat and event.key == "Escape" { event.prevent_default() }}
  >
    <header><h2>"Paused"</h2><MuteButton/></header>
    <p>"Walk with the arrow keys or WASD, or press where you want to go."</p>
    <shortcuts.Sheet commands={keys.commands}/>
    <footer>
      <TapButton class="ghost" on.press={game.brief(game.occasion)}>
        {game.occasion.way_back()}
      </TapButton>
      <TapButton on.press={game.start()}>"Start over"</TapButton>
      <TapButton class="primary" autofocus on.press={game.resume()}>"Resume"</TapButton>
    </footer>
  </dialog.Dialog>
}
