// The best score for each day and each booking, which the browser keeps between visits.
import storage
import ./playback { Playback }
import ./record_book { Records }

live saved = storage.slot("ballroom-records", Records())

pub live book = @saved.value

pub fn submit(played: Playback) {
  // A day that's abandoned leaves no score.
  proved require played.day().outcomes.size == played.day().talks.size

  @saved.change(it => it.enter_played(played))
}
