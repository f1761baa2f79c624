// The cutaway. It's two canvases, one on top of the other, so that the backdrop is painted once.
import browser

import ../game
import ../rules/calendar { flight_hour }
import ../rules/castes { Caste }
import ../rules/colony { Colony }
import ./ants
import ./backdrop
import ./brood
import ./brush { Pen }
import ./flight
import ./foliage
import ./fungus
import ./geometry { point }
import ./labels
import ./layout { height, width }
import ./pose { Pose }
import ./weather
import ../rules/census

pub view Scene() {
  <div class="scene">
    <canvas
      class="backdrop"
      aria-hidden="true"
      on.mount={keep_painted(element, :backdrop)}
    ></canvas>
    <canvas
      class="life"
      role="img"
      aria-label="A cutaway of the nest, under six plants"
      on.mount={await animate(element)}
    ></canvas>
  </div>
}

// One ant, to the same scale as those of the other castes.
pub view Portrait(caste: Caste) {
  <canvas
    class="portrait"
    width="96"
    height="64"
    aria-hidden="true"
    on.mount={keep_painted(element, :portrait(caste))}
  ></canvas>
}

// A picture that's painted once, and not in every frame.
type Still = backdrop | portrait(Caste)

// When the browser's graphics restart, it restores each canvas blank, and with its pen reset.
fn keep_painted(canvas: HTMLCanvasElement, still: Still) {
  paint_still(canvas, still)
  canvas.on_contextrestored(_ => paint_still(canvas, still))
}

fn paint_still(canvas: HTMLCanvasElement, still: Still) {
  match still {
    :backdrop => if prepare(canvas) is some(pen) { backdrop.paint(pen) }
    :portrait(caste) => paint_portrait(canvas, caste)
  }
}

fn paint_portrait(canvas: HTMLCanvasElement, caste: Caste) {
  pen = canvas.get_context("2d") else return
  is_queen = caste == :queen
  pose = Pose.facing_right(point(50.0, 52.0))
  ants.paint_ant(
    pen,
    caste,
    pose,
    0.0,
    scale: if is_queen { 1.1 } else { 2.4 },
    has_wings: is_queen,
  )
}

fn animate(canvas: HTMLCanvasElement) {
  pen = prepare(canvas) else return
  canvas.on_contextrestored(_ => { _ = prepare(canvas) })
  var flight_began = 0.0
  loop {
    seconds = await Window.next_frame() / 1000.0
    if game.is_on_title {
      paint_life(pen, game.showcase.colony, seconds)
    } else {
      paint_life(pen, game.season.colony, seconds)
    }

    if game.is_over and not game.is_on_title {
      flight.paint(pen, census.queens(game.season.colony), seconds - flight_began)
    } else {
      flight_began = seconds
    }
  }
}

// `hour` is the colony's time, which can be paused or hurried, and `seconds` is the real time.
fn paint_life(pen: Pen, colony: Colony, seconds: F64) {
  hour = F64(colony.now) + game.part_of_hour
  pen.clear_rect(0, 0, width, height)
  weather.paint_clouds(pen, colony.forest, hour)
  foliage.paint(pen, colony.line, seconds)
  weather.paint_puddles(pen, colony.forest, hour, seconds)
  foliage.paint_heap(pen, layout.store_heap, colony.line.store, colony.line, size: 7.0)
  fungus.paint(pen, colony, hour)
  brood.paint_nursery(pen, colony, hour, seconds)
  brood.paint_gallery(pen, colony, hour, seconds)
  ants.paint_workers(pen, colony, hour, seconds)
  weather.paint_rain(pen, colony.forest, hour)
  labels.paint_rooms(pen)
  if colony.now < flight_hour { labels.paint_backlogs(pen, colony.line) }
}

// A large or dense screen gets twice the pixels each way.
fn prepare(canvas: HTMLCanvasElement) -> Pen? {
  scale = if window.device_pixel_ratio > 1.0 or window.inner_width > 1600 { 2.0 } else { 1.0 }
  canvas.width = (width * scale).to_int_clamped(1, 9999)
  canvas.height = (height * scale).to_int_clamped(1, 9999)
  pen = try canvas.get_context("2d")
  pen.scale(scale, scale)
  pen
}
