// What's shown when the day is over.
import browser
import icons { Icon }
import widgets/tabs
import ./game
import ./journal
import ./paint/brush { Brush, blank_canvas }
import ./paint/diagram
import ./painting { show_diagram }
import ./run_sheet { RunSheet }
import ./schedule { time_of_day }

// One last flip or step mustn't dismiss the diagram. So the focus goes to the heading, and the
// buttons, which may appear under a finger, wait a moment.
pub view Summary() {
  var is_new = true
  live par_seconds = game.occasion.listing().par_seconds
  live review = game.score.review(game.talks.size, @par_seconds)

  task settle {
    await sleep(1s)
    @is_new = false
  }

  <hgroup>
    if game.occasion is :booking(_) { <p>{game.occasion.label()}</p> }
    <h1 tabindex="-1" autofocus>{@review.headline}</h1>
    <p class="score">{game.score.describe(game.talks.size)}</p>
  </hgroup>
  <RunSheet/>
  if @review != :ovation {
    <p class="par">"For an ovation, reach them all with {@par_seconds} s to spare in total."</p>
  }
  <div class="choices" inert={@is_new}>
    if @review.is_win and game.occasion.next() is some(next) {
      <button class="primary" on.click={game.brief(next)}>{next.way_on()}</button>
      <button on.click={game.start()}>"Play again"</button>
    } else {
      <button class="primary" on.click={game.start()}>"Play again"</button>
      <button on.click={game.brief(game.occasion)}>{game.occasion.way_back()}</button>
    }
  </div>
}

pub view Diagram() {
  var leg: Int? = none
  live legs: List<Int?> = [none] + List.filled_by(game.talks.size, i => some(i))

  <figure class="diagram">
    <header>
      <tabs.Tabs
        id="legs"
        aria-label="Part of the day"
        items={@legs}
        selected={@leg}
        on.select={@leg = value}
      >
        view label(choice) {
          if choice is some(i) { "{i + 1}" } else { "Whole day" }
        }
      </tabs.Tabs>
      <button class="ghost small" on.click={await save_picture(@leg)}>
        <Icon name={icons.download}/>"Save picture"
      </button>
    </header>
    <tabs.Panel id="legs" class="stage">
      <canvas
        key={@leg else -1}
        role="img"
        aria-label="The day's flows, with your route on top"
        on.mount={await show_diagram(element, @leg)}
      ></canvas>
    </tabs.Panel>
    <figcaption><Distances leg={@leg}/><Legend/></figcaption>
  </figure>
}

fn save_picture(leg: Int?) {
  canvas = blank_canvas(2200, 1300)
  diagram.paint(Brush(canvas), game.scene.day(), leg)
  name = "ballroom-{game.occasion.saved_name()}.png"
  picture = (await canvas.blob("image/png")) else panic("the picture couldn't be made")
  Files.download(File([picture], name, type: "image/png"))
}

view Distances(leg: Int?) {
  live span = game.scene.day().span_of(leg)
  live totals = journal.totals(game.scene.day().journal.route_in(@span))

  <p class="distances">
    "From {time_of_day(@span.first)} to {time_of_day(@span.last)} you rode "
    <b>"{@totals.ridden.to_fixed(0)} m"</b> ", walked " <b>"{@totals.walked.to_fixed(0)} m"</b>
    " and made " <b>{@totals.flips.with_noun("flip", "flips")}</b> "."
  </p>
}

view Legend() {
  <ul class="legend">
    <li><i class="key-flow beekeepers"></i>"Beekeepers"</li>
    <li><i class="key-flow magicians"></i>"Magicians"</li>
    <li><i class="key-route"></i>"You, by badge"</li>
    <li><i class="key-flip"></i>"Flip"</li>
    <li><i class="key-reached"></i>"Reached"</li>
    <li><i class="key-missed"></i>"Missed"</li>
  </ul>
}
