// These go by way of a playback, as the game does.
import ./playback { Playback }
import ./season { booking }
import ./understudy
import ./vector { Vector }
import ./weekend { Weekday }

fn run_ticks(edit playback: Playback, ticks: Int, next_move: fn(Day) -> Move) {
  end = playback.day().crowd.tick + ticks
  while playback.day().crowd.tick < end { playback.run(1.0 / 32.0, next_move) }
}

fn stand_still(_day: Day) -> Move { Move { heading: Vector {} } }

fn friday_after(ticks: Int) -> Playback {
  var playback = Playback(:day(:friday))
  run_ticks(edit playback, ticks, stand_still)
  playback
}

test "five seconds after going back, she and every guest are where they were the first time" {
  set_time_limit(120s)
  var playback = friday_after(360)
  first_time = copy playback.day()
  expect playback.go_back() and playback.day() == friday_after(210).day()

  // Nobody is drawn on their way back from where they were.
  expect playback.coordinator() == playback.day().crowd.coordinator()
  run_ticks(edit playback, 150, stand_still)
  expect playback.day() == first_time
  expect (first_time.crowd.floor.inside, first_time.crowd.floor.outside) == (189, 131)
}

test "a young day goes back to its start, even if she flipped before the first tick" {
  var playback = friday_after(0)
  playback.flip_badge()
  run_ticks(edit playback, each(0, 1, 149, 150), understudy.next_move)
  expect playback.go_back() and playback.day() == Day(Weekday.friday.listing.plan())
  expect playback.history.rewinds_left == 2
}

test "three rewinds in a row undo fifteen seconds, and there's no fourth" {
  set_time_limit(120s)
  var playback = friday_after(470)
  for tick in [320, 170, 20] {
    expect playback.go_back() and playback.day().crowd.tick == tick
  }

  expect playback.day() == friday_after(20).day()
  run_ticks(edit playback, 160, stand_still)
  expect not playback.go_back() and playback.day().crowd.tick == 180
}

// Untouched, Friday's first microphone is missed at tick 480.
test "going back stops at the very tick of a verdict, and takes a use even there" {
  set_time_limit(120s)
  (from, to) = each((479, 329), (480, 480), (481, 480), (630, 480), (631, 481))
  var playback = friday_after(from)
  expect playback.go_back() and playback.history.rewinds_left == 2
  expect playback.day() == friday_after(to).day()
}

// The model keeps only the moves that haven't been undone, and plays them on a new day.
test "a day with rewinds is the day of the moves that are left" {
  set_time_limit(240s)
  spells = each([470, 10, 160, 20], [151, 149, 300, 5], [650, 0, 310, 5])
  var playback = Playback(:booking(1)), moves = List<Move>()
  for i, ticks in spells {
    for _ in 0..ticks {
      // Each spell is played its own way, so that what was undone would show.
      heading = understudy.heading(playback.day()) + Vector(0.0, 0.2 * F64(i))
      move = Move { flips: moves.size % (47 + i) == 0, heading: heading.with_length(1.0) }
      run_ticks(edit playback, 1, _ => move)
      moves.push(move)
    }

    verdict_tick = playback.day().latest()?.tick else 0
    expect playback.go_back() == (i < 3)
    if i < 3 { moves.truncate(max(moves.size - 150, verdict_tick)) }
    var model = Day(booking(1).plan())
    for move in moves { move.make(edit model) }
    expect playback.day() == model
  }
}
