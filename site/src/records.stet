// The best score for each day, which the browser keeps between visits.
import json { Json }
import storage
import ./score { Score, better }
import ./weekend { Weekday }

data Records { by_day: Map<Text, Score> = Map() }
Records is Json

live saved = storage.slot("ballroom-records", Records {})

pub fn best(weekday: Weekday) -> Score? { @saved.value.by_day.get(weekday.name) }

pub fn submit(weekday: Weekday, latest: Score) {
  @saved.change(
    it => it.by_day[weekday.name] = better(it.by_day.get(weekday.name) else latest, latest)
  )
}
