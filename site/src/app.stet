// The Backward Bite, a word puzzle in which a trap-jaw ant gets home by recoil alone.
import ./commands
import ./views/board { Board }
import ./views/jaws { Jaws }
import ./views/panel { Heading, Tools, WordsBitten }

view Page() {
  <main class="game dark" on.keydown={commands.press(event)}>
    <header>
      <h1>"The " <span class="backward">"B"</span> "ackward Bite"</h1>
    </header>
    <Board/>
    <div class="panel">
      <Heading/>
      <Jaws/>
      <Tools/>
      <WordsBitten/>
    </div>
  </main>
}
