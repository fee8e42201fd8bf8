// A canvas of dots, which fly to their new places whenever the scene changes.
import browser
import math { pi, tau }
import ../rules/bookcase { Point }

const flight_ms = 650.0

// The share of a flight's time over which the dots set off, so that they travel as a stream.
const stagger = 0.45

// Dots that are painted alike. `members` has their positions in the scene's `spots`.
pub data Flock { color: Text, is_square: Bool, members: List<Size> }

// `rings` are drawn hollow, and don't move.
pub data Scene {
  width: F64,
  height: F64,
  radius: F64,
  spots: List<Point>,
  flocks: List<Flock>,
  rings: List<Point>,
}

pub view Dots(scene: Scene, ...canvas) {
  var drawn = List<Point>()

  task fly {
    restart on scene

    await next_draw()
    canvas = document.element("canvas#dots")
    is_new = @drawn.size != scene.spots.size
    starts = if is_new {
      scene.spots.map(_ => Point { x: scene.width / 2.0, y: -10.0 })
    } else {
      copy @drawn
    }

    is_still = starts == scene.spots or Window.matches_media("(prefers-reduced-motion: reduce)")
    var progress = if is_still { 1.0 } else { 0.0 }
    var began: F64? = none
    loop {
      @drawn =
        List.filled_by(starts.size, at => on_the_way(starts[at], scene.spots[at], at, progress))
      paint(canvas, scene, @drawn)
      if progress >= 1.0 { return }
      now = await Window.next_frame()
      began = began else now
      progress = (now - (began else now)) / flight_ms
    }
  }

  <canvas
    id="dots"
    role="presentation"
    style.width="{scene.width}px"
    style.height="{scene.height}px"
    ...
  ></canvas>
}

// A dot eases along an arc, which is higher for a longer trip.
fn on_the_way(start: Point, end: Point, number: Int, progress: F64) -> Point {
  delay = F64(number * 37 % 101) / 101.0 * stagger
  time = ((progress - delay) / (1.0 - stagger)).clamp(0.0, 1.0)
  if time == 1.0 { return end }
  eased = time * time * (3.0 - 2.0 * time)
  lift = (eased * pi).sin() * min((end.x - start.x).abs() * 0.2, 40.0)
  Point { x: start.x + (end.x - start.x) * eased, y: start.y + (end.y - start.y) * eased - lift }
}

fn paint(canvas: HTMLCanvasElement, scene: Scene, spots: [Point]) {
  pen = cleared_pen(canvas, scene) else return
  radius = scene.radius
  pen.stroke_style = "#d9534f"
  pen.begin_path()
  for ring in scene.rings { trace_circle(pen, ring, radius - 0.5) }
  pen.stroke()

  for flock in scene.flocks {
    pen.fill_style = flock.color
    pen.begin_path()
    for member in flock.members {
      spot = spots[member]
      if flock.is_square {
        pen.rect(spot.x - radius, spot.y - radius, 2.0 * radius, 2.0 * radius)
      } else {
        trace_circle(pen, spot, radius)
      }
    }

    pen.fill()
  }
}

// The canvas has a pixel for each of the screen's, and the pen measures in the page's.
fn cleared_pen(canvas: HTMLCanvasElement, scene: Scene) -> CanvasRenderingContext2D? {
  ratio = window.device_pixel_ratio
  width = (scene.width * ratio).to_int_clamped(1, 16_000)
  height = (scene.height * ratio).to_int_clamped(1, 16_000)
  if canvas.width != width { canvas.width = width }
  if canvas.height != height { canvas.height = height }

  pen = try canvas.get_context("2d")
  pen.set_transform(F64(width) / scene.width, 0, 0, F64(height) / scene.height, 0, 0)
  pen.clear_rect(0, 0, scene.width, scene.height)
  pen
}

fn trace_circle(pen: CanvasRenderingContext2D, center: Point, radius: F64) {
  pen.move_to(center.x + radius, center.y)
  pen.arc(center.x, center.y, radius, 0, tau)
}
