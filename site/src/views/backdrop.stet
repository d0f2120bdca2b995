import browser
import ../paint/undergrowth
import ../play
import ./canvas { keep_painted }

const default_hue = 55.0

// This has a canvas of its own, since it only changes with the chapter or the window's size.
pub view Backdrop() {
  live hue = play.chapter?.hue else default_hue

  <canvas
    class="backdrop"
    aria-hidden="true"
    key={"{@hue}"}
    on.mount={await keep_painted(element, pen => undergrowth.draw(pen, @hue))}
  ></canvas>
}
