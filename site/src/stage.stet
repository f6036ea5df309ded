// The room, where each cat has its box and its dial.
import ./arrow { State }
import ./cat_box { CatBox }
import ./clock { time_text }
import ./day { Day }
import ./dial { Dial }
import ./game
import ./level { Cat }
import ./luck
import ./round { Round }
import ./scenery { DinnerBowl, Skylight }
import ./stage_in_view
import ./stage_presses
import ./wording

// A press anywhere here does what the big button does, which is the one for the keyboard.
pub view Stage() {
  live cats = game.day.level.cats
  live is_mealtime =
    @cats.any(cat => cat.schedule.any(due => due.activity != :nap and due.covers(game.day.now)))

  <div
    id="stage"
    class="stage cats-{@cats.size}"
    role="presentation"
    class.pressable={game.can_peek}
    class.paused={game.phase == :paused}
    on.mount={stage_presses.watch_scrolling()}
    on.pointerdown={stage_presses.land(event)}
    on.pointerup={stage_presses.lift(event)}
    on.pointercancel={stage_presses.cancel(event)}
    on.click={if game.phase == :ready { stage_in_view.start(:player) }}
  >
    if game.round.is_practice { <p class="practice">"Practice day · wins no stars"</p> }
    if @cats.size == 1 { <Skylight now={game.day.now}/> }
    for index, cat in @cats key index {
      <Station day={game.day} index={index} cat={cat}/>
    }
    if @cats.size == 1 { <DinnerBowl is_full={@is_mealtime}/> }
    <LatestPeek round={game.round}/>
  </div>
}

view LatestPeek(round: Round) {
  <p class="latest" role="status">
    if round.day.peeks.last() is some(peek) and round.lucks.last() is some(its_luck) {
      "{time_text(peek.at)} · {wording.findings(round.day.level, peek)} · "
      <b>"luck {wording.signed(luck.in_points(its_luck), places: 1)}"</b>
    } else if game.is_under_way and game.watcher == :erwin {
      "Erwin is waiting for his moment. Each arrow will snap up or down, with the chances shown."
    } else {
      "Press the box or Space to peek. Each arrow snaps up or down, with the chances shown."
    }
  </p>
}

view Station(day: Day, index: Size, cat: Cat) {
  live awake_chance = day.chance(index, :awake)
  live last_found = day.peeks.last().map(peek => peek.sightings[index].found)

  <section class="station" aria-label={cat.name}>
    <header>
      <h3>{cat.name}</h3>
      <Duty cat={cat} day={day}/>
    </header>
    <div class="box">
      <CatBox coat={cat.coat} awake_chance={@awake_chance} peek_count={day.peeks.size}/>
    </div>
    <div class="dial">
      <Chance state={:awake} percent={@awake_chance}/>
      <Dial
        angle={day.angle(index)}
        awake_chance={@awake_chance}
        last_found={@last_found}
        peek_count={day.peeks.size}
      />
      <Chance state={:asleep} percent={day.chance(index, :asleep)}/>
    </div>
  </section>
}

view Chance(state: State, percent: Int) {
  <p class="chance {state.name}"><b>"{percent}%"</b>" {state.name}"</p>
}

// What the schedule wants of this cat now, or else next.
view Duty(cat: Cat, day: Day) {
  match cat.schedule.first_where(appointment => day.now < appointment.to) {
    some(due) if due.covers(day.now) => {
      <p class="duty due {due.activity.wants.name}">
        "{due.activity.label} until {time_text(due.to)}"
      </p>
    }
    some(next) => <p class="duty {next.activity.wants.name}">
      "{next.activity.label} at {time_text(next.from)}"
    </p>
    none => <p class="duty">"Done for today"</p>
  }
}
