// The cutaway. It's two canvases, one on top of the other, so that the backdrop is painted once.
import browser

import ./backdrop
import ./brush { Pen }
import ./layout { height, width }

pub view Scene() {
  <div class="scene"><canvas aria-hidden="true" on.mount={paint_backdrop(element)}></canvas></div>
}

fn paint_backdrop(canvas: HTMLCanvasElement) {
  if prepare(canvas) is some(pen) { backdrop.paint(pen) }
}

// A large or dense screen gets twice the pixels each way.
fn prepare(canvas: HTMLCanvasElement) -> Pen? {
  scale = if window.device_pixel_ratio * F64(window.inner_width) > 1600.0 { 2.0 } else { 1.0 }
  canvas.width = (width * scale).to_int_clamped(1, 9999)
  canvas.height = (height * scale).to_int_clamped(1, 9999)
  pen = try canvas.get_context("2d")
  pen.scale(scale, scale)
  pen
}
