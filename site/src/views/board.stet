// The canvas that the game is played on.
import browser
import ../paint/camera { Camera }
import ../paint/scene { Scene }
import ../play
import ../rules/grid { Spot }
import ../wording

// A bite can only be taken once this has drawn its landing.
pub fn animate(canvas: HTMLCanvasElement) {
  pen = canvas.get_context("2d") else return
  loop {
    now = await Window.next_frame()
    seed_count = play.start.seeds.size
    frame = Scene { game: play.game, aim: play.aim, flight: play.flight, seed_count }
    frame.draw(pen, if play.prefers_stillness() { 0.0 } else { now / 1000.0 })
    if not play.is_shown { play.mark_shown() }
  }
}

fn spot_under(event: PointerEvent) -> Spot? {
  spot = try Camera(play.game.ground, event.width, event.height).spot_at(event.x, event.y)
  if play.game.ground.at(spot) is none { none } else { spot }
}

pub view Board() {
  var hovered: Spot? = none
  live is_in_line = @hovered is some(spot) and play.game.ant.bearing(spot) is not none

  // Whatever a press here does can also be done with the panel's buttons, or the keys.
  <div
    class="stage"
    role="presentation"
    on.pointermove={@hovered = spot_under(event)}
    on.click={if spot_under(event) is some(spot) { play.press_square(spot) }}
  >
    <canvas
      id="board"
      role="img"
      tabindex="-1"
      aria-label={wording.describe_ant(play.aim, play.game)}
      class.pressable={@is_in_line and not play.is_won}
      on.mount={await animate(element)}
    ></canvas>
  </div>
}
