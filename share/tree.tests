import ../src/comparison
import ../src/dish { Dish }

test "no two last cells share a row, and each mother lies between her daughters" (seed: u64) {
  var dish = Dish(seed)
  dish.submit([], [])
  cells = comparison.compare(dish, [])?.cells else panic("it's submitted")
  layout = Layout(cells)

  var rows = Set<Int>()
  for cell in cells {
    y = layout.y_of(cell.name)
    if cell.divided_at is none {
      expect y < layout.bottom and not rows.has(y)
      rows.add(y)
    } else {
      expect layout.y_of("{cell.name}1") < y < layout.y_of("{cell.name}2")
    }
  }
}
