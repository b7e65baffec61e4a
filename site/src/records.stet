// The best score for each day, which the browser keeps between visits.
import storage
import ./day { Day }
import ./record_book { Records }
import ./score { Score }
import ./weekend { Weekday }

live saved = storage.slot("ballroom-records", Records())

pub fn best(weekday: Weekday) -> Score? { @saved.value.best(weekday) }

pub fn submit(weekday: Weekday, played: Day) {
  // A day that's abandoned leaves no score.
  proved require played.outcomes.size == played.talks.size

  latest = Score.of(played.outcomes)
  @saved.change(it => it.enter(weekday, latest))
}
