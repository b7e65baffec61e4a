// The panel beside the ballroom during play.
import icons { Icon }
import ./badge { Footing }
import ./buttons { MuteButton, PressButton, TapButton }
import ./game
import ./run_sheet { RunSheet }
import ./schedule { Convention, time_of_day }

pub view Desk() {
  live clock = time_of_day(game.scene.day().crowd.tick)

  <header class="clock">
    <h1>"{game.occasion.label()} " <time>{@clock}</time></h1>
    <MuteButton/>
    <GoBackButton/>
    <TapButton class="icon ghost" aria-label="Pause" on.press={game.pause()}>
      <Icon name={icons.pause}/>
    </TapButton>
  </header>
  <BadgeButton/>
  <Coach/>
  <RunSheet/>
  <HeadCount/>
}

// An Enter that's held down would click it again and again.
view GoBackButton() {
  <PressButton
    class="icon ghost go-back"
    aria-label="Go back five seconds"
    aria-description="{game.rewinds_left} left"
    disabled={game.rewinds_left == 0}
    on.press={game.go_back()}
    on.keydown={if event.repeat and event.key == "Enter" { event.prevent_default() }}
  >
    <Icon name={icons.undo_2}/><span>"{game.rewinds_left}"</span>
  </PressButton>
}

view Coach() {
  live footing = game.scene.day().footing()

  <p class="coach {@footing.name}">{advice(@footing)}</p>
}

table advice(footing: Footing) -> Str {
  :walking    => "On foot. Find a stream going your way."
  :riding     => "Riding! Keep walking to go faster."
  :swept_away => "Wrong way! Flip to get out."
  :held_up    => "Stuck in small talk. Flip to slip through."
}

view HeadCount() {
  live inside = game.scene.day().crowd.floor.inside
  live outside = game.scene.day().crowd.floor.outside
  live listed = game.scene.day().crowd.guests.size

  <dl class="head-count">
    <div><dt>"Ballroom"</dt><dd>"{@inside}"</dd></div>
    <div><dt>"Outside"</dt><dd>"{@outside}"</dd></div>
    <div><dt>"Guest list"</dt><dd>"{@listed}"</dd></div>
  </dl>
}

view BadgeButton() {
  <PressButton
    class="plain lanyard {game.showing.name}"
    aria-label="Flip your badge, which says {game.showing.member}"
    autofocus
    on.press={game.flip_badge()}
  >
    <span class="name-tag" key={game.showing}>
      <Emblem convention={game.showing}/>
      <small>"Hello, I'm a"</small>
      <strong>{game.showing.member}</strong>
      <small>"Space or tap to flip"</small>
    </span>
  </PressButton>
}

view Emblem(convention: Convention) {
  match convention {
    :beekeepers => <Icon name={icons.hexagon}/>
    :magicians => <Icon name={icons.wand_sparkles}/>
  }
}
