// What takes the place of the controls once the ant is home.
import ../levels/campaign
import ../play
import ../rules/level { Level }
import ../workshop
import ./share { Share }
import ./stars { StarRow }

pub view Home(puzzle: Level, on.browse) {
  live squares = play.game.bites.sum(bite => bite.word.size)

  <section class="home">
    <h2>"Home!"</h2>
    <StarRow earned={play.stars}/>
    if play.game.bites.size < puzzle.par() { <p class="under-par">"Under par!"</p> }
    <p role="status">
      "{@squares} squares in {play.game.bites.size.with_noun("bite", "bites")}, and not one step forward."
    </p>
    if campaign.level_after(puzzle.id) is some(next) {
      <button class="primary big" autofocus on.click={play.open(next.checked())}>
        "Next level"
      </button>
    } else {
      <p class="tip">"That's the end of this trail. The colony eats well tonight."</p>
      <button class="primary big" autofocus on.click={on.browse()}>"Choose a level"</button>
    }
  </section>
}

pub view DraftHome() {
  <section class="home">
    <h2>"Home!"</h2>
    if workshop.par is some(par) { <Share par={par}/> }
  </section>
}
