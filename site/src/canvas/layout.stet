// Fits a dish into the canvas. The drawing and the pointer both go by this, so they agree.
import ../rules/dish { Dish, Square }

// `scale` is the side of one square. All three are in CSS pixels.
pub data Layout { left: F64, top: F64, scale: F64 }

pub fn Layout.new(dish: Dish, width: F64, height: F64) -> Layout {
  (columns, rows) = (F64(dish.rows[0].size), F64(dish.rows.size))
  scale = min(width / (columns + 0.3), height / (rows + 0.3))
  Layout { left: (width - columns * scale) / 2.0, top: (height - rows * scale) / 2.0, scale }
}

pub fn Layout.square_at(self, x: F64, y: F64) -> Square? {
  Square {
    x: try ((x - @left) / @scale).floor().to_int(),
    y: try ((y - @top) / @scale).floor().to_int(),
  }
}
