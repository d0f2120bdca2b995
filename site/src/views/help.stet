import widgets/shortcuts
import ../drawing_keys
import ../play
import ../play_keys
import ./titled_dialog { TitledDialog }

pub view Help(on.close) {
  <TitledDialog title="How to play" aria-label="How to play" on.close={on.close()}>
    <p class="tip">
      "A trap-jaw ant can launch itself by snapping its jaws against the ground. "
      "This one has given up walking altogether."
    </p>
    <div class="columns">
      <Steps/>
      if play.is_drawing {
        <shortcuts.Sheet commands={drawing_keys.all}/>
      } else {
        <shortcuts.Sheet commands={play_keys.all}/>
      }
    </div>
    <p class="tip">
      "Every numbered level and trail has a way home in everyday words, and par is the fewest "
      "bites that it takes. On a level that a player made, par is what its maker took. "
      "You earn three stars with no hints, two with up to three, and one with more. "
      "A repeated hint is free, and so is Undo."
    </p>
  </TitledDialog>
}

view Steps() {
  <ol class="wide">
    <li><b>"Face"</b> " away from where you want to go."</li>
    <li><b>"Spell"</b> " a word from the nearest two to five letters, in any order."</li>
    <li><b>"Check"</b> " the ring behind you. You'll fly one square for each letter."</li>
    <li>
      <b>"Bite."</b>
      " You can fly over anything, but you can't land in a puddle, a hole or a web, "
      "or in reach of a toad that's awake."
    </li>
    <li><b>"Plan ahead."</b> " Bitten letters leave holes, and no bite can span one."</li>
    <li><b>"Get home."</b> " Land on every seed, and then on the nest."</li>
  </ol>
}
