// The Backward Bite, a word puzzle in which a trap-jaw ant gets home by recoil alone.
import icons { Icon }
import widgets/tooltips
import ./commands
import ./kept
import ./levels/daily
import ./levels/written { WrittenLevel }
import ./paint/scene { Scene }
import ./play
import ./progress
import ./rules/attempt
import ./rules/game { Game }
import ./rules/hints
import ./rules/level { Level }
import ./rules/solver
import ./rules/turn { Turn }
import ./sound
import ./views/backdrop { Backdrop }
import ./views/board { Board, animate }
import ./views/help { Help }
import ./views/home { Home }
import ./views/jaws { Jaws }
import ./views/level_picker { LevelPicker }
import ./views/panel { Heading, SaveWarning, Tools, WordsBitten }

// A landing is previewed before it counts. A turn takes no bite but the one whose preview has been
// shown, so these stop a handler from going around the turn, or from vouching for its own aim. The
// search, the hints and a level's check only try bites out, and give back no bitten game. Undo and
// coming back to a level only replay bites that have been taken.
claim never uses Game.bite except [
  Turn.bite,
  solver.shortest_route,
  hints.next_hint,
  Level.checked,
  attempt.undo,
  attempt.resume,
]

claim never uses Turn.mark_shown except [animate]

// The bites that a level is resumed with come from storage, which no handler can write by itself.
claim never uses attempt.resume except [kept.attempt_on]
claim never uses Storage.set except [kept.save, kept.set_last_open, progress.record, sound.toggle]

// Nor can a handler move the ant by starting a new game on the same ground.
claim never uses Game.start except [WrittenLevel.checked, daily.level_on]

// The one search that never gives up is kept from the boards that players draw.
claim never uses solver.shortest_route except [daily.level_on]

// A preview only counts as shown once the code that marks it has drawn the canvas.
claim before Turn.mark_shown(_) { Scene.draw returned _ }

view Page() {
  var is_choosing = false
  var is_reading_help = false

  <main
    class="game dark"
    on.keydown={commands.press(event)}
    on.keyup={commands.note_tab(event)}
    on.pointerdown={commands.note_pointer()}
  >
    <Backdrop/>
    <header>
      <h1>"The " <span class="backward">"B"</span> "ackward Bite"</h1>
      <button on.click={@is_choosing = true}><Icon name={icons.map}/>"Levels"</button>
      <button
        class="icon"
        aria-label="Help"
        data-tip="How to play"
        on.click={@is_reading_help = true}
      >
        <Icon name={icons.book_open}/>
      </button>
      <SoundSwitch/>
    </header>
    <Board/>
    // The key scrolls the panel back to its controls for each level.
    <div class="panel" key={play.level.name}>
      <Heading/>
      if play.is_home {
        <Home on.browse={@is_choosing = true}/>
      } else {
        <Jaws/>
      }
      <Tools/>
      <SaveWarning/>
      <WordsBitten/>
    </div>
    if @is_choosing { <LevelPicker on.close={@is_choosing = false}/> }
    if @is_reading_help { <Help on.close={@is_reading_help = false}/> }
    <tooltips.Tooltips/>
  </main>
}

view SoundSwitch() {
  <button
    class="icon"
    aria-label="Sound"
    aria-pressed={sound.is_on}
    data-tip="Sound"
    on.click={sound.toggle()}
  >
    <Icon name={if sound.is_on { icons.volume_2 } else { icons.volume_x }}/>
  </button>
}
