// The panel beside the ballroom during play.
import icons { Icon }
import ./game
import ./schedule { Convention, time_of_day }

pub view Desk() {
  live clock = time_of_day(game.scene.day.crowd.tick)

  <header class="clock">
    <h1>"{game.weekday.label} " <time>{@clock}</time></h1>
    <button class="icon ghost" aria-label="Pause" on.click={game.pause()}>
      <Icon name={icons.pause}/>
    </button>
  </header>
  <BadgeButton/>
}

// It flips as soon as it's pressed, since a second finger makes no click while the first is
// steering. A click with no count comes from the keyboard or a screen reader.
view BadgeButton() {
  <button
    class="plain lanyard {game.showing.name}"
    aria-label="Flip your badge, which says {game.showing.member}"
    autofocus
    on.pointerdown={if event.button == 0 { game.flip_badge() }}
    on.click={if event.click_count == 0 { game.flip_badge() }}
  >
    <span class="name-tag" key={game.showing}>
      <Emblem convention={game.showing}/>
      <small>"Hello, I'm a"</small>
      <strong>{game.showing.member}</strong>
      <small>"Space or tap to flip"</small>
    </span>
  </button>
}

view Emblem(convention: Convention) {
  match convention {
    :beekeepers => <Icon name={icons.hexagon}/>
    :magicians => <Icon name={icons.wand_sparkles}/>
  }
}
