// The canvas.
import browser
import ../game
import ../scene/scene { Scene }
import ../scene/space { Pixel, pixel }

pub view Stage() {
  <canvas
    key={game.trip.route.name}
    role="img"
    aria-label="The van climbing {game.trip.route.title}"
    on.mount={await animate(element)}
  ></canvas>
}

fn animate(canvas: HTMLCanvasElement) {
  pen = canvas.get_context("2d") else return
  scene = Scene(game.trip.route)
  loop {
    size = fit_to_screen(canvas, pen)
    if size.x > 0.0 and size.y > 0.0 { scene.draw(pen, size, game.trip) }
    _ = await Window.next_frame()
  }
}

// Returns the canvas's size in CSS pixels, which the pen is then set to draw in.
fn fit_to_screen(canvas: HTMLCanvasElement, pen: CanvasRenderingContext2D) -> Pixel {
  size = pixel(F64(canvas.client_width), F64(canvas.client_height))
  density = min(window.device_pixel_ratio, 2.0)
  (width, height) = ((size.x * density).to_int_clamped(), (size.y * density).to_int_clamped())
  if canvas.width != width or canvas.height != height {
    canvas.width = width
    canvas.height = height
  }

  pen.set_transform(density, 0, 0, density, 0, 0)
  size
}
