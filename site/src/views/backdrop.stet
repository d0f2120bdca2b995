import browser
import ../paint/undergrowth
import ../play

const default_hue = 55.0

// This has a canvas of its own, since it only changes with the chapter or the window's size.
pub view Backdrop() {
  live hue = play.chapter?.hue else default_hue

  <canvas
    class="backdrop"
    aria-hidden="true"
    key={"{@hue}"}
    on.mount={await keep_painted(element, @hue)}
  ></canvas>
}

fn keep_painted(canvas: HTMLCanvasElement, hue: F64) {
  pen = canvas.get_context("2d") else return
  loop {
    undergrowth.draw(pen, hue)
    await Window.wait_for(["resize"])
  }
}
