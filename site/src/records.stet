// The best score for each day and each booking, which the browser keeps between visits.
import storage
import ./occasion { Occasion }
import ./playback { Playback }
import ./record_book { Records }
import ./score { Score }

live saved = storage.slot("ballroom-records", Records())

pub fn best(occasion: Occasion) -> Score? { @saved.value.best(occasion) }

pub fn submit(played: Playback) {
  // A day that's abandoned leaves no score.
  proved require played.day.outcomes.size == played.day.talks.size

  @saved.change(it => it.enter_played(played))
}
