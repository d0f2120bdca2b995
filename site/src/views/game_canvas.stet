// The canvas that the game is played on.
import browser
import ../paint/scene { Scene }
import ../play
import ../rules/grid { Spot }
import ../wording
import ./canvas { paint_each_frame, spot_under }

// A bite can only be taken once this has drawn its landing.
pub fn animate(canvas: HTMLCanvasElement) {
  await paint_each_frame(canvas, (pen, seconds) => {
    seed_count = play.start.seeds.size
    frame = Scene { game: play.game, aim: play.aim, flight: play.flight, seed_count }
    frame.draw(pen, seconds)
    if not play.is_shown { play.mark_shown() }
  })
}

pub view GameCanvas() {
  var hovered: Spot? = none
  live is_in_line = @hovered is some(spot) and play.game.ant.bearing(spot) is not none

  // Whatever a press here does can also be done with the panel's buttons, or the keys.
  <div
    class="stage"
    role="presentation"
    on.pointermove={@hovered = spot_under(event, play.game.ground)}
    on.click={if spot_under(event, play.game.ground) is some(spot) { play.press_square(spot) }}
  >
    <canvas
      id="board"
      role="img"
      tabindex="-1"
      aria-label={wording.describe_ant(play.aim, play.game)}
      class.pressable={@is_in_line and not play.is_won}
      on.mount={await animate(element)}
    ></canvas>
  </div>
}
