// A Watched Cat: peek at a quantum cat to hold it still, and look away to let it change.
import widgets/tabs
import ./briefing { Briefing }
import ./controls { Controls }
import ./game
import ./keys
import ./notebook { Notebook }
import ./report { Report }
import ./shelf { Shelf }
import ./stage { Stage }
import ./timeline { Timeline }

view Page() {
  <main class="dark" on.keydown={keys.press(event)}>
    <header>
      <h1>"A Watched Cat"</h1>
      <Shelf/>
    </header>
    <tabs.Panel id="boxes" class="box-panel">
      <Briefing round={game.round}/>
      if game.phase == :over { <Report round={game.round}/> } else { <Stage/> }
      <Timeline day={game.day}/>
      if game.phase == :over { <Notebook round={game.round}/> } else { <Controls/> }
    </tabs.Panel>
  </main>
}
