// The dialog in which any level can be chosen.
import icons { Icon }
import locale
import widgets/dialog
import ../kept
import ../levels/campaign
import ../levels/daily
import ../play
import ../progress
import ../rules/board { Board }
import ../rules/level { Level }
import ../workshop
import ./choice { Choice }
import ./made_list { MadeList }
import ./titled_dialog { TitledDialog }

pub view LevelPicker(on.close) {
  var today = locale.local_date(Clock.now())
  var under_way = kept.under_way()

  // Another day's trail is listed for as long as it's under way. The latest comes first.
  live other_days = @under_way
    .filter_map(name => daily.day_of(name))
    .filter(day => day != @today)
    .sorted()
    .reversed()
  live days = if @today is some(day) { [day] + @other_days } else { @other_days }

  fn choose(puzzle: Level) {
    play.open(puzzle)
    on.close()
  }

  fn make() {
    workshop.open()
    on.close()
  }

  action remake(original: Board) {
    skip if running

    if workshop.has_unlisted_drawing() {
      detail = "Your drawing is kept nowhere else. Undo can bring it back, but not after a reload."
      question = "Replace your draft?"
      if not await dialog.confirm(question, detail, accept: "Replace", is_destructive: true) {
        return
      }
    }

    workshop.open_copy(original)
    await on.close()
  }

  <TitledDialog
    title="The forest floor"
    total="{progress.total_stars} of {3 * campaign.levels.size} stars"
    class="picker"
    aria-label="Choose a level"
    on.close={on.close()}
  >
    <h3 class="eyebrow">"Your own, and one new every day"</h3>
    <div class="choices fresh">
      <button class="plain choice" aria-current={play.level is none} on.click={make()}>
        <Icon name={icons.pencil}/>"Make a level"
      </button>
      for day in @days key day {
        name = daily.name_on(day)
        <Choice
          id={name}
          name={name}
          is_under_way={@under_way.has(name)}
          on.choose={choose(daily.level_on(day))}
        />
      }
    </div>
    for chapter in campaign.chapters {
      <h3 class="eyebrow">{chapter.name}</h3>
      <div class="choices">
        for puzzle in chapter.levels {
          <Choice
            id={puzzle.name}
            name={puzzle.name}
            number={campaign.number_of(puzzle.name)}
            is_under_way={@under_way.has(puzzle.name)}
            on.choose={choose(puzzle.checked())}
          />
        }
      </div>
    }
    <MadeList under_way={@under_way} on.choose={choose(value)} on.remake={remake(value)}/>
  </TitledDialog>
}
