// The panel beside the ballroom during play.
import icons { Icon }
import ./badge { Footing }
import ./game
import ./run_sheet { RunSheet }
import ./schedule { Convention, time_of_day }
import ./sound { MuteButton }
import ./tap_button { TapButton }

pub view Desk() {
  live clock = time_of_day(game.scene.day.crowd.tick)

  <header class="clock">
    <h1>"{game.occasion.label()} " <time>{@clock}</time></h1>
    <MuteButton/>
    <GoBackButton/>
    <TapButton class="icon ghost" aria-label="Pause" on.press={game.pause()}>
      <Icon name={icons.pause}/>
    </TapButton>
  </header>
  <BadgeButton/>
  <Coach/>
  <RunSheet/>
  <HeadCount/>
}

// Like the badge, it acts as soon as it's pressed, so that a second finger can use it. An Enter
// that's held down would click it again and again.
view GoBackButton() {
  <button
    class="icon ghost go-back"
    aria-label="Go back five seconds"
    aria-description="{game.rewinds_left} left"
    disabled={game.rewinds_left == 0}
    on.pointerdown={if event.button == 0 { game.go_back() }}
    on.click={if event.click_count == 0 { game.go_back() }}
    on.keydown={if event.repeat and event.key == "Enter" { event.prevent_default() }}
  >
    <Icon name={icons.undo_2}/><span>"{game.rewinds_left}"</span>
  </button>
}

view Coach() {
  live footing = game.scene.day.footing()

  <p class="coach {@footing.name}">{advice(@footing)}</p>
}

table advice(footing: Footing) -> Str {
  :walking    => "On foot. Find a stream going your way."
  :riding     => "Riding! Keep walking to go faster."
  :swept_away => "Wrong way! Flip to get out."
  :held_up    => "Stuck in small talk. Flip to slip through."
}

view HeadCount() {
  live inside = game.scene.day.crowd.floor.inside
  live outside = game.scene.day.crowd.floor.outside
  live listed = game.scene.day.crowd.guests.size

  <dl class="head-count">
    <div><dt>"Ballroom"</dt><dd>"{@inside}"</dd></div>
    <div><dt>"Outside"</dt><dd>"{@outside}"</dd></div>
    <div><dt>"Guest list"</dt><dd>"{@listed}"</dd></div>
  </dl>
}

// It flips as soon as it's pressed, since a second finger makes no click while the first is
// steering. A click with no count comes from the keyboard or a screen reader.
view BadgeButton() {
  <button
    class="plain lanyard {game.showing.name}"
    aria-label="Flip your badge, which says {game.showing.member}"
    autofocus
    on.pointerdown={if event.button == 0 { game.flip_badge() }}
    on.click={if event.click_count == 0 { game.flip_badge() }}
  >
    <span class="name-tag" key={game.showing}>
      <Emblem convention={game.showing}/>
      <small>"Hello, I'm a"</small>
      <strong>{game.showing.member}</strong>
      <small>"Space or tap to flip"</small>
    </span>
  </button>
}

view Emblem(convention: Convention) {
  match convention {
    :beekeepers => <Icon name={icons.hexagon}/>
    :magicians => <Icon name={icons.wand_sparkles}/>
  }
}
