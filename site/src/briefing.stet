// The opening panel, which explains the game and offers the three days.
import icons { Icon }
import widgets/shortcuts { KeyCaps }
import widgets/tabs
import ./game
import ./records
import ./sound { MuteButton }
import ./weekend { Weekday }

pub view Briefing() {
  <h1>
    <span class="beekeepers">"Two Badges,"</span> " " <span class="magicians">"One Ballroom"</span>
  </h1>
  <p>
    "The " <b class="beekeepers">"beekeepers"</b> " and the " <b class="magicians">"magicians"</b>
    " have booked the same room. You're the coordinator, in red. "
    "Reach every microphone before its talk starts."
  </p>
  <Instructions/>
  <DayPicker/>
  <div class="choices">
    <button class="primary" autofocus on.click={game.start()}>"Open the doors"</button>
    <MuteButton/>
  </div>
}

view Instructions() {
  <ul class="instructions">
    <li>
      <Icon name={icons.footprints}/>
      <span><b>"Walk"</b> " with the arrow keys, or press where you want to go. You're slow."</span>
    </li>
    <li>
      <Icon name={icons.wind}/>
      <span><b>"Ride"</b> " a stream. People sweep along anyone who wears their badge."</span>
    </li>
    <li>
      <Icon name={icons.refresh_cw}/>
      <span>
        <b>"Flip"</b> " your badge with " <KeyCaps keys="space"/>
        " or by tapping it, and the same people step aside."
      </span>
    </li>
  </ul>
}

view DayPicker() {
  live guests = game.scene.day.crowd.guests.size

  :day(today) = game.occasion else return
  <div class="day-picker">
    <tabs.Tabs
      id="days"
      aria-label="Day"
      items={Weekday.all}
      selected={today}
      on.select={game.brief(:day(value))}
    >
      view label(weekday) { {weekday.label} }
    </tabs.Tabs>
    <tabs.Panel id="days">
      <h2>{today.motto}</h2>
      <p class="facts">"{@guests} guests, {game.talks.size} microphones"</p>
      <p class="muted">{today.hint()}</p>
      <p class="best">
        match records.best(game.occasion) {
          some(best) => "Your best: {best.describe(game.talks.size)}"
          none => "Not played yet"
        }
      </p>
    </tabs.Panel>
  </div>
}
