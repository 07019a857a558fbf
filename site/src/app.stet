import browser
import ./rules/catalog
import ./rules/foreman
import ./rules/weather
import ./scene/scene

fn paint(canvas: HTMLCanvasElement) {
  pen = canvas.get_context("2d") else return
  job = foreman.carry_out(catalog.requests[0].commission)
  scene.draw(pen, scene.fit(canvas, pen), job, weather.anniversary, 0.0)
}

view Page() {
  <canvas role="img" aria-label="The town hall" on.mount={paint(element)}></canvas>
}
