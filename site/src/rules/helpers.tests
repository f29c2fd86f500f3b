import ./dish { Color, Dish }

// Reads a dish such as "..G/.Y.", whose rows are separated by slashes.
pub fn dish_of(drawing: Str) -> Dish {
  Dish { rows: drawing.split('/').list().map(row => row.bytes.map(Color.from_letter)) }
}
