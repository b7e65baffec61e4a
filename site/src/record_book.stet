// The best score for each day.
import json { Json }
import ./score { Score, better }
import ./weekend { Weekday }

pub type Records { by_day: Map<Text, Score> = Map() }
pub Records is Json

pub fn Records.new() -> Records {
  claim every weekday: Weekday { result.best(weekday) is none }

  Records {}
}

pub fn Records.best(self, weekday: Weekday) -> Score? { @by_day.get(weekday.name) }

pub fn Records.enter(edit self, weekday: Weekday, latest: Score) {
  claim match (old self).best(weekday) {
    none => @best(weekday) == latest
    some(earlier) => @best(weekday) == better(earlier, latest)
  }

  // Playing one day never touches another's record.
  claim every other: Weekday { other == weekday or @best(other) == (old self).best(other) }

  @by_day[weekday.name] = better(@best(weekday) else latest, latest)
}
