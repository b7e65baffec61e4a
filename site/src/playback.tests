import ./season { booking }
import ./understudy
import ./weekend { Weekday }

fn after_two_seconds(frames_per_second: Int) -> Day {
  var playback = Playback(:day(:friday), Day(Weekday.friday.listing.plan()))
  for _ in 0..2 * frames_per_second {
    playback.run(1.0 / F64(frames_per_second), understudy.next_move)
  }

  playback.day
}

test "a day goes the same way on a slow screen and a fast one" {
  slow = after_two_seconds(8)
  expect slow.crowd.tick == 60 and slow == after_two_seconds(128)
}

test "people are drawn as far through their last step as the clock is through a tick" {
  var start = Day(Weekday.friday.listing.plan())
  for _ in 0..120 { understudy.play_tick(edit start) }
  var earlier = copy start
  for _ in 0..2 { understudy.play_tick(edit earlier) }
  var later = copy earlier
  understudy.play_tick(edit later)

  // An eighth of a second is three ticks and three quarters.
  var playback = Playback(:day(:friday), start)
  playback.run(0.125, understudy.next_move)
  expect playback.day == later and playback.seconds() == 4.125
  for i in 0..320 {
    place = earlier.crowd.place_of(i) * 0.25 + later.crowd.place_of(i) * 0.75
    expect playback.guest(i).distance_to(place) < 0.0015
  }

  hers = earlier.crowd.coordinator() * 0.25 + later.crowd.coordinator() * 0.75
  expect playback.coordinator().distance_to(hers) < 0.0015

  // Both she and the first guest are on the move, so a wrong share would show.
  expect hers.distance_to(later.crowd.coordinator()) > 0.01
  expect playback.guest(0).distance_to(later.crowd.place_of(0)) > 0.01
}

fn run_ticks(edit playback: Playback, ticks: Int, next_move: fn(Day) -> Move) {
  end = playback.day.crowd.tick + ticks
  while playback.day.crowd.tick < end { playback.run(1.0 / 32.0, next_move) }
}

fn stand_still(_day: Day) -> Move { Move { heading: Vector {} } }

fn friday_after(ticks: Int) -> Playback {
  var playback = Playback(:day(:friday), Day(Weekday.friday.listing.plan()))
  run_ticks(edit playback, ticks, stand_still)
  playback
}

test "five seconds after going back, she and every guest are where they were the first time" {
  set_time_limit(120s)
  var playback = friday_after(360)
  first_time = copy playback.day
  expect playback.go_back() and playback.day == friday_after(210).day

  // Nobody is drawn on their way back from where they were.
  expect playback.coordinator() == playback.day.crowd.coordinator()
  run_ticks(edit playback, 150, stand_still)
  expect playback.day == first_time
  expect (first_time.crowd.floor.inside, first_time.crowd.floor.outside) == (189, 131)
}

test "a young day goes back to its start, even if she flipped before the first tick" {
  var playback = friday_after(0)
  playback.flip_badge()
  run_ticks(edit playback, each(0, 1, 149, 150), understudy.next_move)
  expect playback.go_back() and playback.day == Day(Weekday.friday.listing.plan())
  expect playback.rewinds_left == 2
}

test "three rewinds in a row undo fifteen seconds, and there's no fourth" {
  set_time_limit(120s)
  var playback = friday_after(470)
  for tick in [320, 170, 20] {
    expect playback.go_back() and playback.day.crowd.tick == tick
  }

  expect playback.day == friday_after(20).day
  run_ticks(edit playback, 160, stand_still)
  expect not playback.go_back() and playback.day.crowd.tick == 180
}

// Untouched, Friday's first microphone is missed at tick 480.
test "going back stops at the very tick of a verdict, and takes a use even there" {
  set_time_limit(120s)
  (from, to) = each((479, 329), (480, 480), (481, 480), (630, 480), (631, 481))
  var playback = friday_after(from)
  expect playback.go_back() and playback.rewinds_left == 2
  expect playback.day == friday_after(to).day
}

// The model keeps only the moves that haven't been undone, and plays them on a new day.
test "a day with rewinds is the day of the moves that are left" {
  set_time_limit(240s)
  spells = each([470, 10, 160, 20], [151, 149, 300, 5], [650, 0, 310, 5])
  var playback = Playback(:booking(1), Day(booking(1).plan())), moves = List<Move>()
  for i, ticks in spells {
    for _ in 0..ticks {
      // Each spell is played its own way, so that what was undone would show.
      heading = understudy.heading(playback.day) + Vector(0.0, 0.2 * F64(i))
      move = Move { flips: moves.size % (47 + i) == 0, heading: heading.with_length(1.0) }
      run_ticks(edit playback, 1, _ => move)
      moves.push(move)
    }

    verdict_tick = playback.day.latest()?.tick else 0
    expect playback.go_back() == (i < 3)
    if i < 3 { moves.truncate(max(moves.size - 150, verdict_tick)) }
    var model = Day(booking(1).plan())
    for move in moves { move.make(edit model) }
    expect playback.day == model
  }
}
