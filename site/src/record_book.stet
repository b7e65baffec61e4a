// The best score for each day and each booking.
import json { Json }
import ./occasion { Occasion }
import ./playback { Playback }
import ./score { Score, better }

// Bookings are in `by_day` too, so that a tab with an older page keeps them when it saves.
pub type Records { by_day: Map<Text, Score> = Map() }
pub Records is Json

pub fn Records.new() -> Records {
  claim every occasion: Occasion { result.best(occasion) is none }

  Records {}
}

pub fn Records.best(self, occasion: Occasion) -> Score? { @by_day.get(occasion.saved_name()) }

// A playback knows what it's of, so its score can't be entered for anything else.
pub fn Records.enter_played(edit self, played: Playback) {
  spec latest = Score.of(played.day().outcomes)
  claim match (old self).best(played.occasion) {
    none => @best(played.occasion) == latest
    some(earlier) => @best(played.occasion) == better(earlier, latest)
  }

  // Playing one day or booking never touches another's record.
  claim every other: Occasion {
    other == played.occasion or @best(other) == (old self).best(other)
  }

  @enter(played.occasion, Score.of(played.day().outcomes))
}

fn Records.enter(edit self, occasion: Occasion, latest: Score) {
  @by_day[occasion.saved_name()] = better(@best(occasion) else latest, latest)
}
