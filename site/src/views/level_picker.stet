// The dialog in which any level can be chosen.
import icons { Icon }
import locale
import widgets/dialog
import ../levels/campaign
import ../levels/daily
import ../play
import ../progress
import ../rules/level { Level }
import ./stars { StarRow }

pub view LevelPicker(on.close) {
  var today = locale.local_date(Clock.now())

  fn choose(puzzle: Level) {
    play.open(puzzle)
    on.close()
  }

  <dialog.Dialog class="picker" aria-label="Choose a level" on.close={on.close()}>
    <header>
      <h2>"The forest floor"</h2>
      <p class="total">"{progress.total_stars} of {3 * campaign.levels.size} stars"</p>
      <button class="ghost icon" aria-label="Close" on.click={on.close()}>
        <Icon name={icons.x}/>
      </button>
    </header>
    for chapter in campaign.chapters {
      <h3 class="eyebrow">{chapter.name}</h3>
      <div class="choices">
        for puzzle in chapter.levels {
          <Choice
            name={puzzle.name}
            number={campaign.number_of(puzzle.name)}
            on.choose={choose(puzzle.checked())}
          />
        }
      </div>
    }
    if @today is some(day) {
      <h3 class="eyebrow">"New every day"</h3>
      <Choice name={daily.name_on(day)} number={none} on.choose={choose(daily.level_on(day))}/>
    }
  </dialog.Dialog>
}

view Choice(name: Str, number: Int?, on.choose) {
  <button class="plain choice" aria-current={name == play.level.name} on.click={on.choose()}>
    if number is some(shown) { <b>"{shown}"</b> }
    <span class="name">{name}</span>
    <StarRow earned={progress.stars(name)}/>
  </button>
}
