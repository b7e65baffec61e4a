import widgets/dialog
import widgets/shortcuts { Command }
import ./briefing { Briefing }
import ./closing { Diagram, Summary }
import ./controls
import ./desk { Desk }
import ./game
import ./sound { MuteButton }
import ./speaker { BrowserSpeaker, Speaker }
import ./stage { Stage }
import ./tap_button { TapButton }

with Speaker = BrowserSpeaker {}

// Every sound goes through the one function that heeds Mute.
claim never uses Speaker except [sound.play]

type Shortcut = flip | go_back | pause

const commands: List<Command<Shortcut>> = [
  Command { id: Shortcut.flip, label: "Flip your badge", keys: "space" },
  Command { id: Shortcut.go_back, label: "Go back five seconds", keys: "backspace" },
  Command { id: Shortcut.pause, label: "Pause or resume", keys: "escape" },
]

var listener = shortcuts.Listener()

fn press_key(event: KeyEvent) {
  if game.phase != :playing { return }

  // Some players hold Shift as they walk.
  match @listener.press(KeyEvent { ..event, shift: false }, commands) {
    none => controls.press_key(event)
    some(_) if event.repeat => return
    some(:flip) => game.flip_badge()
    some(:go_back) => game.go_back()
    some(:pause) => game.pause()
  }
}

fn release_key(event: KeyEvent) {
  // Some browsers click the focused button when Space comes up, which would flip the badge back.
  if game.phase == :playing and event.code == "Space" { event.prevent_default() }
  controls.release_key(event)
}

// A finger that was down before a pause would click whatever the dialog has put under it.
fn lift_finger(event: BasicEvent) {
  if game.phase == :paused { event.prevent_default() }
}

view Page() {
  <main
    class="dark is-{game.phase.name}"
    on.keydown={press_key(event)}
    on.keyup={release_key(event)}
  >
    <div class="panel" on.touchend={lift_finger(event)}>
      match game.phase {
        :briefing => <Briefing/>
        :playing | :paused => <Desk/>
        :closing => <Summary/>
      }
    </div>
    if game.phase == :closing {
      <Diagram/>
    } else {
      <div class="stage" on.touchend={lift_finger(event)}><Stage/></div>
    }
    if game.phase == :paused { <PauseDialog/> }
  </main>
}

// The Escape that opened it may still be down, and its repeats mustn't close it again.
view PauseDialog() {
  <dialog.Dialog
    aria-label="Paused"
    on.close={game.resume()}
    on.keydown={if event.repeat and event.key == "Escape" { event.prevent_default() }}
  >
    <header><h2>"Paused"</h2><MuteButton/></header>
    <p>"Walk with the arrow keys or WASD, or press where you want to go."</p>
    <shortcuts.Sheet commands={commands}/>
    <footer>
      <TapButton class="ghost" on.press={game.brief(game.occasion)}>
        {game.occasion.way_back()}
      </TapButton>
      <TapButton on.press={game.start()}>"Start over"</TapButton>
      <TapButton class="primary" autofocus on.press={game.resume()}>"Resume"</TapButton>
    </footer>
  </dialog.Dialog>
}
