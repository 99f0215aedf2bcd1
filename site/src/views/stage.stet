// The canvas.
import browser
import page
import ../game
import ../picture
import ../scene/scene { Framing, Scene }
import ../scene/space { Pixel, pixel }
import ../scene/targets { Target, driver_at }

var targets: List<Target> = []
var pointer: Pixel? = none

live aimed_at = if @pointer is some(spot) { driver_at(@targets, spot) } else { none }

pub view Stage() {
  <canvas
    key={game.trip.route}
    role="img"
    aria-label="The van climbing {game.trip.route.title}"
    class.aiming={@aimed_at is not none}
    on.pointerdown={wave_at(event)}
    on.pointermove={@pointer = pixel(event.x, event.y)}
    on.pointerleave={@pointer = none}
    on.mount={await animate(element)}
  ></canvas>
}

// The drivers are moving, so this acts on the press and doesn't wait for the release.
fn wave_at(event: PointerEvent) {
  if event.button == 0 and driver_at(@targets, pixel(event.x, event.y)) is some(number) {
    game.act(:wave(number))
  }
}

fn animate(canvas: HTMLCanvasElement) {
  pen = canvas.get_context("2d") else return
  scene = Scene(game.trip.route)
  var last_drawn: (Framing, Int, Int)? = none
  loop {
    // The advice is measured once it's up to date. The canvas starts at the window's corner, so a
    // place on the page is the same in the picture.
    await next_draw()
    framing = Framing {
      size: fit_to_screen(canvas, pen),
      covers: [".top-bar", ".tour-plate", ".advice span"].filter_map(
        selector => page.rect(selector)
      ),
      pull_back: picture.pull_back,
      pointed_out: @aimed_at else picture.pointed_out,
      is_backdrop: game.phase is :title | :summit(_),
    }

    // While the game stands still there's nothing new to paint, unless a new width wipes the
    // canvas.
    showing = (framing, game.trip.ticks, Int(canvas.width))
    if last_drawn != showing and min(framing.size.x, framing.size.y) > 0.0 {
      @targets = scene.draw(pen, framing, game.trip, picture.recent)
      last_drawn = showing
    }

    _ = await Window.next_frame()
  }
}

// Returns the canvas's size in CSS pixels, which the pen is then set to draw in.
fn fit_to_screen(canvas: HTMLCanvasElement, pen: CanvasRenderingContext2D) -> Pixel {
  size = pixel(F64(canvas.client_width), F64(canvas.client_height))
  density = min(window.device_pixel_ratio, 2.0)
  (width, height) = ((size.x * density).to_int_clamped(), (size.y * density).to_int_clamped())
  if canvas.width != width or canvas.height != height {
    canvas.width = width
    canvas.height = height
  }

  pen.set_transform(density, 0, 0, density, 0, 0)
  size
}
