// The sentences and figures that the page says about a day.
import ./clock { ticks_per_minute, time_text }
import ./day { Peek }
import ./level { Cat, Level }
import ./review { Advice, Stretch, Tenths }
import ./scorecard { Scorecard, Stars }

// Gives "+2.5" or "−2.5", and no sign for something that rounds to zero.
pub fn signed(points: F64, places: Int = 0) -> Text {
  digits = points.abs().to_fixed(places)
  if digits.to_float() == some(0.0) { return digits }
  if points > 0.0 { "+{digits}" } else { "−{digits}" }
}

// Gives "137.2" or "−0.3".
pub fn tenths(cost: Tenths) -> Text {
  digits = "{cost.abs() / 10}.{cost.abs() % 10}"
  if cost < 0 { "−{digits}" } else { digits }
}

pub fn times(stretch: Stretch) -> Text { "{time_text(stretch.from)} to {time_text(stretch.to)}" }

pub fn advice(given: Advice) -> Text {
  match given {
    :peek_at(tick) => "Erwin would have peeked at {time_text(tick)}."
    :look_away => "Erwin wouldn't have peeked."
    :no_peeks_left => "No peeks were left."
  }
}

// How long a cat's arrow takes to go round, such as "6 hours" or "2 hours 24 minutes".
pub fn turning_time(cat: Cat) -> Text {
  minutes = cat.ticks_per_turn() / ticks_per_minute
  hours = (minutes / 60).with_noun("hour", "hours")
  if minutes % 60 == 0 { hours } else { "{hours} {minutes % 60} minutes" }
}

// What a peek found, and the chance that each answer had.
pub fn findings(level: Level, peek: Peek) -> Text { findings_by_cat(level, peek).join(", ") }

pub fn findings_by_cat(level: Level, peek: Peek) -> List<Text> {
  List.filled_by(level.cats.size, cat => {
    sighting = peek.sightings[cat]
    "{level.cats[cat].name} {sighting.found.name} ({sighting.chance()}% chance)"
  })
}

type Fortune = unlucky | even | lucky

// Luck is worth a mention once it's a twentieth of the day's points.
fn fortune(card: Scorecard, level: Level) -> Fortune {
  if card.luck.abs() * 20 < level.most_points() { return :even }
  if card.luck > 0 { :lucky } else { :unlucky }
}

table verdict_for(stars: Stars, dice: Fortune) -> Str {
  3 | :unlucky => "Superbly watched, and robbed by the dice."
  3 | _        => "Superbly watched."
  2 | :unlucky => "Well watched. The dice owe you one."
  2 | :even    => "Well watched."
  2 | :lucky   => "Well watched, and the dice helped."
  _ | :unlucky => "Long odds, and no help from the dice."
  _ | :even    => "There were better odds to be had."
  _ | :lucky   => "The dice flattered you."
}

pub fn verdict(card: Scorecard, stars: Stars, level: Level) -> Text {
  verdict_for(stars, fortune(card, level))
}
