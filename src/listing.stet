// Writes a floor as text. Each line begins with a word that says what it holds.
import ./floor { Floor }

pub fn render(floor: Floor) -> Text {
  recipe = floor.recipe
  var text = "floor seed {recipe.seed} width {recipe.width} height {recipe.height}"
  text.add(" density {recipe.density}\n")
  add_rows(edit text, floor)
  text
}

fn add_rows(edit text: Text, floor: Floor) {
  for row in floor.tiles.rows {
    text.add("row ")
    for tile in row {
      text.push(if tile == :rack { '#' } else { '.' })
    }

    text.add("\n")
  }
}
