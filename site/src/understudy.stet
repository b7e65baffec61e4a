// A simple player, who shows how it's done on the opening screen. The tests also use her to show
// that each day can be won.
import ./badge { own_pace }
import ./crowd { Crowd }
import ./day { Day, Move }
import ./hotel { Venue }
import ./schedule { Convention }
import ./steering { guest_pace }
import ./vector { Vector }
import ./walls { is_clear }

// She reconsiders her badge only twice a second, so she needs no better reflexes than a person.
const ticks_between_flips = 15

pub fn play_tick(edit day: Day) { next_move(day).make(edit day) }

pub fn next_move(day: Day) -> Move {
  flips = day.crowd.tick % ticks_between_flips == 0 and should_flip(day)
  Move { flips, heading: heading(day) }
}

pub fn should_flip(day: Day) -> Bool {
  talk = day.next_talk() else return false
  progress(day.crowd, day.showing.other(), talk.venue)
    > progress(day.crowd, day.showing, talk.venue) + 0.1
}

// How fast she'd close on a venue if she showed this badge.
fn progress(crowd: Crowd, showing: Convention, venue: Venue) -> F64 {
  onward = crowd.wayfinder.heading(crowd.coordinator(), venue)
  crowd.current(showing).carry(onward).dot(onward)
}

pub fn heading(day: Day) -> Vector {
  talk = day.next_talk() else return Vector {}
  here = day.crowd.coordinator()
  if best_lift(day.crowd, talk.venue) is some(lift) and lift.distance_to(here) > 1.2 {
    return (lift - here).with_length(1.0)
  }

  day.crowd.wayfinder.heading(here, talk.venue)
}

// The place of the guest whom it would save most time to join, if any beats walking.
fn best_lift(crowd: Crowd, venue: Venue) -> Vector? {
  here = crowd.coordinator()
  var best: Vector? = none, best_seconds = crowd.wayfinder.effort(here, venue) / own_pace
  for i, guest in crowd.guests {
    place = crowd.place_of(i)
    seconds = here.distance_to(place) / own_pace
      + crowd.wayfinder.effort(place, venue) / (own_pace + guest_pace)
    if seconds >= best_seconds { continue }

    is_going_her_way = guest.velocity.dot(crowd.wayfinder.heading(place, venue)) > guest_pace * 0.7
    if is_going_her_way
        and is_clear(crowd.floor.walls, crowd.floor.coordinator, crowd.floor.guests[i]) {
      best = place
      best_seconds = seconds
    }
  }

  best
}
