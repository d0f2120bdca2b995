// What the page's canvases have in common: when they're painted, and where they're pressed.
import browser
import ../paint/camera { Camera }
import ../paint/shapes { Pen }
import ../play
import ../rules/grid { Spot }
import ../rules/ground { Ground }

// `paint` is given the time in seconds, which stands still for a player who prefers that.
pub fn paint_each_frame(canvas: HTMLCanvasElement, paint: fn(Pen, F64)) {
  pen = canvas.get_context("2d") else return
  loop {
    now = await Window.next_frame()
    paint(pen, if play.prefers_stillness() { 0.0 } else { now / 1000.0 })
  }
}

// A still picture is only painted again when the window's size changes.
pub fn keep_painted(canvas: HTMLCanvasElement, paint: fn(Pen)) {
  pen = canvas.get_context("2d") else return
  loop {
    paint(pen)
    await Window.wait_for(["resize"])
  }
}

// Returns none outside the clearing.
pub fn spot_under(event: PointerEvent, floor: Ground) -> Spot? {
  spot = try Camera(floor, event.width, event.height).spot_at(event.x, event.y)
  if floor.at(spot) is none { none } else { spot }
}
