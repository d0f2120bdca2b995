// The Backward Bite, a word puzzle in which a trap-jaw ant gets home by recoil alone.
import icons { Icon }
import widgets/tooltips
import ./commands
import ./play
import ./sound
import ./views/backdrop { Backdrop }
import ./views/board { Board }
import ./views/help { Help }
import ./views/home { Home }
import ./views/jaws { Jaws }
import ./views/level_picker { LevelPicker }
import ./views/panel { Heading, Tools, WordsBitten }

view Page() {
  var is_choosing = false
  var is_reading_help = false

  <main class="game dark" on.keydown={commands.press(event)}>
    <Backdrop/>
    <header>
      <h1>"The " <span class="backward">"B"</span> "ackward Bite"</h1>
      <button on.click={@is_choosing = true}><Icon name={icons.map}/>"Levels"</button>
      <button
        class="icon"
        aria-label="Help"
        data-tip="How to play"
        on.click={@is_reading_help = true}
      >
        <Icon name={icons.book_open}/>
      </button>
      <SoundSwitch/>
    </header>
    <Board/>
    <div class="panel">
      <Heading/>
      if play.is_won and play.flight is none {
        <Home on.browse={@is_choosing = true}/>
      } else {
        <Jaws/>
      }
      <Tools/>
      <WordsBitten/>
    </div>
    if @is_choosing { <LevelPicker on.close={@is_choosing = false}/> }
    if @is_reading_help { <Help on.close={@is_reading_help = false}/> }
    <tooltips.Tooltips/>
  </main>
}

view SoundSwitch() {
  <button
    class="icon"
    aria-label="Sound"
    aria-pressed={sound.is_on}
    data-tip="Sound"
    on.click={sound.toggle()}
  >
    <Icon name={if sound.is_on { icons.volume_2 } else { icons.volume_x }}/>
  </button>
}
