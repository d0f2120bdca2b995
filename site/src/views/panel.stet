// What stands beside the board: the level's heading, its tally and its tools.
import icons { Icon }
import ../levels/campaign
import ../play
import ../store
import ../workshop

pub view Heading() {
  live seed_count = play.start.seeds.size

  <section class="heading">
    if play.level is some(puzzle) {
      if play.chapter is some(chapter) and campaign.number_of(puzzle.id) is some(number) {
        <p class="eyebrow">"Level {number} · {chapter.name}"</p>
      }
      <h2><bdi>{puzzle.name}</bdi></h2>
      <p class="tip">{puzzle.tip}</p>
    } else {
      <h2>"Trying your draft"</h2>
      <p class="tip">"Get the ant home, and it's a level that you can send to a friend."</p>
    }
    <ul class="tally">
      <li>"Bites " <b>"{play.game.bites.size}"</b></li>
      if play.level is some(puzzle) { <li>"Par " <b>"{puzzle.par()}"</b></li> }
      if @seed_count > 0 {
        <li>"Seeds " <b>"{@seed_count - play.game.seeds.size} of {@seed_count}"</b></li>
      }
      if play.hints_taken > 0 { <li>"Hints " <b>"{play.hints_taken}"</b></li> }
    </ul>
  </section>
}

pub view PlayTools() {
  <div class="tools">
    <button class="ghost" disabled={play.game.bites.is_empty()} on.click={play.undo_bite()}>
      <Icon name={icons.undo_2}/>"Undo"
    </button>
    <button class="ghost" disabled={play.game.bites.is_empty()} on.click={play.restart()}>
      <Icon name={icons.rotate_ccw}/>"Restart"
    </button>
    if play.is_trying {
      <button class="ghost" on.click={workshop.open()}>
        <Icon name={icons.pencil}/>"Back to drawing"
      </button>
    } else {
      <button class="ghost" disabled={play.is_won} on.click={play.take_hint()}>
        <Icon name={icons.lightbulb}/>"Hint"
      </button>
    }
  </div>
}

pub view SaveWarning() {
  if store.has_unsaved {
    <p class="unsaved" role="alert">
      if play.level is none {
        "This browser won't save your draft or your levels, so a reload would lose them."
      } else {
        "This browser won't save your place, so a reload would lose it."
      }
    </p>
  }
}

pub view WordsBitten() {
  <ol class="bitten" aria-label="Words bitten">
    for i, bite in play.game.bites key i { <li>{bite.word}</li> }
  </ol>
}
