// What the coordinator's badge does to the guests, and what they do to her.
import ./schedule { Convention }
import ./steering { Body, guest_pace }
import ./vector { Vector }

// She's carrying a crate of cables, so on her own she's far slower than the guests.
pub const own_pace = 1.7

// A badge can be read from this many meters away, but not through a wall.
pub const reach = 2.0

// Strangers clear a smaller circle, so they're still within reach if she flips back.
pub const gap_radius = 1.4

// The most of her own pace that she loses among colleagues who are standing and chatting.
const chat_drag = 0.7

// The most that the sight of her can slow a guest who's between sessions.
const most_hindrance = guest_pace * 0.75

// A guest who's running late sidesteps no faster than this, so can't be turned far off their way.
const late_sidestep = guest_pace * 0.6

pub type Reaction = carry | step_aside

pub fn reaction(guest: Convention, showing: Convention) -> Reaction {
  if guest == showing { :carry } else { :step_aside }
}

// What the sight of her adds to a guest's velocity.
pub fn response(guest: Body, reaction: Reaction, coordinator: Vector) -> Vector {
  away = guest.place - coordinator
  nearness = nearness_at(away.length())
  match reaction {
    :carry => away.with_length(if away.length() < 0.5 { 1.5 } else { -1.2 * nearness })
    :step_aside => {
      urgency = 14.0 * max(1.0 - away.length() / gap_radius, 0.0)
      (away.with_length(1.0) + aside(guest.velocity, away)) * urgency
    }
  }
}

// Someone on the move swerves round her, since backing away would only stop them.
fn aside(velocity: Vector, away: Vector) -> Vector {
  right = velocity.rightward() / guest_pace
  if right.dot(away) < 0.0 { right * -1.0 } else { right }
}

// In a doorway or a corner there's no room to swerve. So a guest who has to go `onward` only slows
// down, and squeezes past.
pub fn pressing_on(nudge: Vector, onward: Vector, is_late: Bool) -> Vector {
  ahead = onward.with_length(1.0)
  hindrance = max(-nudge.dot(ahead), 0.0)

  // Swerving from side to side can still get a guest nowhere, so in the end they keep their pace.
  if is_late { return (nudge + ahead * hindrance).at_most(late_sidestep) }
  nudge + ahead * max(hindrance - most_hindrance, 0.0)
}

fn nearness_at(distance: F64) -> F64 { max(1.0 - distance / reach, 0.0) }

// How the guests who share her badge are moving, and how firmly they have her, from 0 to 1.
pub data Current { flow: Vector = Vector {}, grip: F64 = 0.0 }

pub fn Current.among(colleagues: [Body], coordinator: Vector) -> Current {
  var flow = Vector {}, company = 0.0
  for colleague in colleagues {
    nearness = nearness_at(colleague.place.distance_to(coordinator))
    flow += (colleague.velocity + undertow(colleague, coordinator)) * nearness
    company += nearness
  }

  if company == 0.0 {
    Current {}
  } else {
    Current { flow: flow / company, grip: min(company, 1.0) }
  }
}

// A passing colleague also draws her sideways into their lane. Without that she'd trail along the
// edge of a stream at half its speed.
fn undertow(colleague: Body, coordinator: Vector) -> Vector {
  right = colleague.velocity.rightward() / guest_pace
  right * (0.8 * right.dot(colleague.place - coordinator))
}

// Her velocity when she walks toward `heading` in this current.
pub fn Current.carry(self, heading: Vector) -> Vector { @walking(heading) + @flow * @grip }

// The part of that which is her own walking.
pub fn Current.walking(self, heading: Vector) -> Vector {
  heading.at_most(1.0) * (own_pace * (1.0 - chat_drag * @chatter()))
}

fn Current.chatter(self) -> F64 { @grip * max(1.0 - @flow.length() / (guest_pace * 0.6), 0.0) }

// Whether it moves her faster than she could walk.
pub fn Current.is_sweeping(self) -> Bool { @flow.length() * @grip > own_pace }

pub type Footing = walking | riding | swept_away | held_up

// `onward` is the way that she needs to go.
pub fn Current.footing(self, onward: Vector) -> Footing {
  if @is_sweeping() {
    return if @flow.dot(onward) > 0.0 { :riding } else { :swept_away }
  }

  if @chatter() > 0.4 { :held_up } else { :walking }
}
