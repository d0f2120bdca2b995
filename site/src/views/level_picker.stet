// The dialog in which any level can be chosen.
import icons { Icon }
import widgets/dialog
import ../levels/campaign
import ../play
import ../progress
import ../rules/level { Level }
import ./stars { StarRow }

pub view LevelPicker(on.close) {
  fn choose(puzzle: Level) {
    // Choosing the level that's under way goes back to it, so no bites are lost.
    if puzzle.name != play.level.name or play.is_won { play.open(puzzle) }
    on.close()
  }

  <dialog.Dialog class="picker" aria-label="Choose a level" on.close={on.close()}>
    <header>
      <h2>"The forest floor"</h2>
      <p class="total">"{progress.total_stars} of {3 * campaign.levels.size} stars"</p>
      <button class="ghost icon" aria-label="Close" on.click={on.close()}>
        <Icon name={icons.x}/>
      </button>
    </header>
    for chapter in campaign.chapters {
      <h3 class="eyebrow">{chapter.name}</h3>
      <div class="choices">
        for puzzle in chapter.levels key puzzle.name {
          <Choice puzzle={puzzle} on.choose={choose(puzzle)}/>
        }
      </div>
    }
  </dialog.Dialog>
}

view Choice(puzzle: Level, on.choose) {
  <button class="plain choice" aria-current={puzzle.name == play.level.name} on.click={on.choose()}>
    if campaign.number_of(puzzle) is some(number) { <b>"{number}"</b> }
    <span class="name">{puzzle.name}</span>
    <StarRow earned={progress.stars(puzzle)}/>
  </button>
}
