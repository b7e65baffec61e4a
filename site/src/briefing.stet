// The opening panel, which explains the game and offers the three days and the season.
import icons { Icon }
import widgets/shortcuts { KeyCaps }
import widgets/tabs
import ./buttons { MuteButton }
import ./game
import ./marks { first_unwon }
import ./records
import ./season_picker { SeasonPicker }
import ./weekend { Weekday }

pub view Briefing() {
  <h1>
    <span class="beekeepers">"Two Badges,"</span> " " <span class="magicians">"One Ballroom"</span>
  </h1>
  <p>
    "The " <b class="beekeepers">"beekeepers"</b> " and the " <b class="magicians">"magicians"</b>
    " have booked the same room. You're the coordinator, in red. "
    "Reach every microphone before its talk starts."
  </p>
  <Instructions/>
  <DayPicker/>
  <div class="choices">
    <button class="primary" autofocus on.click={game.start()}>"Open the doors"</button>
    <MuteButton/>
  </div>
}

view Instructions() {
  <ul class="instructions">
    <li>
      <Icon name={icons.footprints}/>
      <span><b>"Walk"</b> " with the arrow keys, or press where you want to go. You're slow."</span>
    </li>
    <li>
      <Icon name={icons.wind}/>
      <span><b>"Ride"</b> " a stream. People sweep along anyone who wears their badge."</span>
    </li>
    <li>
      <Icon name={icons.refresh_cw}/>
      <span>
        <b>"Flip"</b> " your badge with " <KeyCaps keys="space"/>
        " or by tapping it, and the same people step aside."
      </span>
    </li>
    <li>
      <Icon name={icons.undo_2}/>
      <span><b>"Go back"</b> " five seconds, but not past a reached or missed microphone."</span>
    </li>
  </ul>
}

// The tab with no weekday is the season's.
const choices: List<Weekday?> = Weekday.all.map(weekday => some(weekday)) + [none]

fn choose(choice: Weekday?) {
  if choice is some(weekday) {
    game.brief(:day(weekday))
  } else if game.occasion is :day(_) {
    game.brief(:booking(first_unwon(records.book)))
  }
}

view DayPicker() {
  live selected = if game.occasion is :day(weekday) { some(weekday) } else { none }

  <div class="day-picker">
    <tabs.Tabs
      id="days"
      aria-label="Day or season"
      items={choices}
      selected={@selected}
      on.select={choose(value)}
    >
      view label(choice) { {choice?.label else "Season"} }
    </tabs.Tabs>
    <tabs.Panel id="days">
      if game.occasion is :booking(number) { <SeasonPicker chosen={number}/> }
      <Details/>
    </tabs.Panel>
  </div>
}

view Details() {
  live guests = game.scene.day().crowd.guests.size

  <h2>{game.occasion.listing().name}</h2>
  <p class="facts">"{@guests} guests, {game.talks.size} microphones"</p>
  <p class="muted">{game.occasion.hint()}</p>
  <p class="best">
    match records.book.best(game.occasion) {
      some(best) => "Your best: {best.describe(game.talks.size)}"
      none => "Not played yet"
    }
  </p>
}
