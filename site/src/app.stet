import browser
import ./levels/campaign
import ./paint/scene

fn animate(canvas: HTMLCanvasElement) {
  pen = canvas.get_context("2d") else return
  loop {
    now = await Window.next_frame()
    scene.draw(pen, campaign.levels[19].start, now / 1000.0)
  }
}

view Page() {
  <main class="game dark">
    <canvas
      id="board"
      role="img"
      aria-label="The forest floor"
      on.mount={await animate(element)}
    ></canvas>
  </main>
}
