// A Watched Cat: peek at a quantum cat to hold it still, and look away to let it change.
import icons { Icon }
import widgets/tabs
import ./briefing { Briefing }
import ./controls { Controls }
import ./day { Day }
import ./game
import ./guards
import ./help { Help }
import ./keys
import ./notebook { Notebook }
import ./progress
import ./report { Report }
import ./round
import ./shelf { Shelf }
import ./sound
import ./stage { Stage }
import ./stage_in_view
import ./strays { RandomSeeds, Seeds }
import ./timeline { Timeline }

with Seeds = RandomSeeds {}

// Every handler and task has to peek by this one route, which rolls the dice fairly.
claim never uses Day.peek except [game.open_the_flaps]

// Only the frame loop moves the day on, so a press can't change the chances that it peeks at. The
// benchmark for never peeking plays a day of its own.
claim never uses Day.advance except [game.play_frame, round.points_without_peeking]
claim never uses game.play_frame except [game.keep_time]

// A peek, a restart or going back makes the arrows jump, so no other code may slip one in.
claim never uses game.open_the_flaps except [game.peek, game.play_frame]
claim never uses round.Round.restart except [game.start, game.reset]
claim never uses Day.go_back except [round.Round.go_back]
claim never uses round.Round.go_back except [game.rewind]

// Every way into a day goes through the file that brings the stage into view.
claim never uses game.start except [stage_in_view.start]
claim never uses game.go_back except [stage_in_view.go_back]

// Only `progress.record` may save stars, and it can't be given a practice day.
claim never uses Storage.set except [progress.record, sound.toggle]

view Page() {
  var shows_help = false
  live costliest = game.review?.costliest()

  fn show_help() {
    game.pause()
    @shows_help = true
  }

  fn close_help() {
    @shows_help = false
    guards.note_that_day_appeared()
  }

  <main class="dark" on.mount={guards.watch_for_second_presses()} on.keydown={keys.press(event)}>
    <header>
      <h1>"A Watched Cat"</h1>
      <Shelf/>
      <div class="tools">
        <button class="ghost" on.click={show_help()}>
          <Icon name={icons.atom}/>"How it works"
        </button>
        <button
          class="ghost icon"
          aria-label="Sound"
          aria-pressed={sound.is_on}
          on.click={sound.toggle()}
        >
          <Icon name={if sound.is_on { icons.volume_2 } else { icons.volume_x }}/>
        </button>
      </div>
    </header>
    <tabs.Panel id="boxes" class="box-panel">
      <Briefing round={game.round}/>
      if game.phase == :over {
        <Report round={game.round} costliest={@costliest}/>
      } else {
        <Stage/>
      }
      <Timeline day={game.day} costliest={@costliest}/>
      if game.review is some(review) {
        <Notebook round={game.round} review={review}/>
      } else {
        <Controls/>
      }
    </tabs.Panel>
    if @shows_help { <Help on.close={close_help()}/> }
  </main>
}
