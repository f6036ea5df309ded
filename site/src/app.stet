// A Watched Cat: peek at a quantum cat to hold it still, and look away to let it change.
import ./controls { Controls }
import ./game
import ./keys
import ./stage { Stage }
import ./timeline { Timeline }

view Page() {
  <main class="dark" on.keydown={keys.press(event)}>
    <h1>"A Watched Cat"</h1>
    <p>{game.day.level.tip}</p>
    <Stage/>
    <Timeline day={game.day}/>
    <Controls/>
  </main>
}
