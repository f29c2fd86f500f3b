// Gets a canvas ready for a dish to be drawn on it.
import browser
import ../rules/dish { Dish }
import ./layout { Layout }
import ./shapes { Pen }

// Clears the canvas, and gives it one pixel for each of the screen's.
pub fn wipe(canvas: HTMLCanvasElement, pen: Pen, dish: Dish) -> Layout {
  (width, height) = (F64(canvas.client_width), F64(canvas.client_height))
  density = window.device_pixel_ratio
  pixels_across = (width * density).to_int_clamped(1, 8192)
  pixels_down = (height * density).to_int_clamped(1, 8192)
  if canvas.width != pixels_across { canvas.width = pixels_across }
  if canvas.height != pixels_down { canvas.height = pixels_down }
  pen.set_transform(density, 0, 0, density, 0, 0)
  pen.clear_rect(0, 0, width, height)
  Layout(dish, width, height)
}
