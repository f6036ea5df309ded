// The most stars that the player has won in each box, which the browser keeps.
import json { Json }
import storage
import ./round { Round }
import ./scorecard { Stars }

// It goes by a box's title.
data Progress { stars: Map<Text, Stars> = Map() }
Progress is Json

live saved = storage.slot("watched-cat-progress", Progress {})

pub fn stars_of(title: Str) -> Stars { @saved.value.stars.get(title) else 0 }

pub fn record(round: Round) {
  proved require not round.is_practice

  title = round.day.level.title
  stars = round.stars() else panic("only practice has no stars")
  @saved.change(it => it.stars[title] = max(stars, it.stars.get(title) else 0))
}
