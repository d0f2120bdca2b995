// The Backward Bite, a word puzzle in which a trap-jaw ant gets home by recoil alone.
import icons { Icon }
import router
import widgets/dialog
import widgets/tooltips
import ./focus
import ./kept
import ./keys
import ./levels/daily
import ./levels/written { WrittenLevel }
import ./page_address
import ./paint/scene { Scene }
import ./play
import ./progress
import ./rules/attempt
import ./rules/draft { Draft }
import ./rules/game { Game }
import ./rules/hints
import ./rules/level { Level }
import ./rules/made { Made }
import ./rules/solver
import ./rules/turn { Turn }
import ./shelf
import ./sound
import ./store
import ./views/backdrop { Backdrop }
import ./views/editor { Editor }
import ./views/game_canvas { GameCanvas, animate }
import ./views/help { Help }
import ./views/home { DraftHome, Home }
import ./views/jaws { Jaws }
import ./views/level_picker { LevelPicker }
import ./views/panel { Heading, PlayTools, SaveWarning, WordsBitten }
import ./views/refusal { Refusal }
import ./workshop

// A landing is previewed before it counts. A turn takes no bite but the one whose preview has been
// shown, so these stop a handler from going around the turn, or from vouching for its own aim. The
// search, the hints and a level's check only try bites out, and give back no bitten game. Undo and
// coming back to a level only replay bites that have been taken.
claim never uses Game.bite except [
  Turn.bite,
  solver.shortest_route,
  hints.next_hint,
  hints.shortcut,
  Level.checked,
  Made.checked,
  attempt.undo,
  attempt.resume,
]

claim never uses Turn.mark_shown except [animate]

// The bites that a level is resumed with come from storage, which no handler can write by itself.
claim never uses attempt.resume except [kept.attempt_on]

claim never uses Storage.set except [
  store.set,
  kept.set_last_open,
  kept.set_drawing,
  progress.record,
  progress.forget,
  sound.toggle,
]

claim never uses store.set except [kept.save, kept.forget, shelf.add, shelf.remove, workshop.keep]

// A made level, its bites and its stars are only forgotten once the player has said yes.
claim before shelf.remove(_) { dialog.confirm returned true }
claim before kept.forget(_) { dialog.confirm returned true }
claim before progress.forget(_) { dialog.confirm returned true }

// Nor does a copy replace a drawing that's kept nowhere else. The second claim stops a new caller
// from going around `open_copy`.
claim before workshop.open_copy(_) {
  workshop.has_unlisted_drawing returned false or dialog.confirm returned true
}

claim never uses workshop.change except [
  workshop.open_copy,
  workshop.place,
  workshop.fill,
  workshop.clear,
]

// A handler can't move the ant by starting a new game on the same ground. A try starts one on the
// draft, where nothing is kept or counted.
claim never uses Game.start except [
  WrittenLevel.checked,
  daily.level_on,
  Made.checked,
  workshop.try_it,
  Draft.shortcut,
]

// The one search that never gives up is kept from the boards that players draw.
claim never uses solver.shortest_route except [daily.level_on]

// A preview only counts as shown once the code that marks it has drawn the canvas.
claim before Turn.mark_shown(_) { Scene.draw returned _ }

view Page() {
  var is_choosing = false
  var is_reading_help = false

  // A link can also be pasted over the page's address while it's open.
  task follow_links {
    restart on router.fragment()

    if router.fragment().is_empty() { return }
    page_address.follow(router.fragment())
    @is_choosing = false
    @is_reading_help = false
  }

  <main
    class="game dark"
    class.drawing={play.is_drawing}
    on.keydown={keys.press(event)}
    on.keyup={focus.note_release(event)}
    on.pointerdown={focus.note_pointer()}
  >
    <Backdrop/>
    <header>
      <h1>"The " <span class="backward">"B"</span> "ackward Bite"</h1>
      <button on.click={@is_choosing = true}><Icon name={icons.map}/>"Levels"</button>
      <button
        class="icon"
        aria-label="Help"
        data-tip="How to play"
        on.click={@is_reading_help = true}
      >
        <Icon name={icons.book_open}/>
      </button>
      <SoundSwitch/>
    </header>
    <Refusal/>
    if play.is_drawing { <Editor/> } else { <Playing on.browse={@is_choosing = true}/> }
    if @is_choosing { <LevelPicker on.close={@is_choosing = false}/> }
    if @is_reading_help { <Help on.close={@is_reading_help = false}/> }
    <dialog.ConfirmDialog/>
    <tooltips.Tooltips/>
  </main>
}

view Playing(on.browse) {
  <GameCanvas/>

  // The key scrolls the panel back to its controls for each level.
  <div class="panel" key={play.level?.id else ""}>
    <Heading/>
    if not play.is_home {
      <Jaws/>
    } else if play.level is some(puzzle) {
      <Home puzzle={puzzle} on.browse={on.browse()}/>
    } else {
      <DraftHome/>
    }
    <PlayTools/>
    <SaveWarning/>
    <WordsBitten/>
  </div>
}

view SoundSwitch() {
  <button
    class="icon"
    aria-label="Sound"
    aria-pressed={sound.is_on}
    data-tip="Sound"
    on.click={sound.toggle()}
  >
    <Icon name={if sound.is_on { icons.volume_2 } else { icons.volume_x }}/>
  </button>
}
