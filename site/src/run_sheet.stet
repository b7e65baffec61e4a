// The day's talks, and how each of their microphones stands.
import ./day { Outcome }
import ./game
import ./schedule { Session, in_seconds, time_of_day }

pub view RunSheet() {
  <ol class="run-sheet" aria-label="Microphones">
    for i, talk in game.talks key i {
      <Row
        number={i + 1}
        talk={talk}
        outcome={game.outcomes.get(i)}
        is_next={i == game.outcomes.size}
      />
    }
  </ol>
}

view Row(number: Int, talk: Session, outcome: Outcome?, is_next: Bool) {
  <li
    class={talk.convention.name}
    class.next={is_next}
    class.reached={outcome is some(:reached(_))}
    class.missed={outcome == :missed}
  >
    <span class="order">"{number}"</span>
    <div>
      <div class="title">{talk.title}</div>
      if outcome is none {
        <small>"{time_of_day(talk.start_tick())}, {talk.venue.label}"</small>
      }
    </div>
    <span class="result">
      match outcome {
        some(:reached(spare_ticks)) => "+{in_seconds(spare_ticks)}"
        some(:missed) => "Missed"
        none => if is_next { "{game.seconds_left} s" }
      }
    </span>
  </li>
}
