import ./drawings { tiles_of }

test "a flood goes round racks, but not through them or across a corner" {
  tiles = tiles_of(".#.#.|...#.|###..")
  var network = Network.new(tiles)
  network.flood(tiles, Cell { x: 0, y: 0 })
  expect network.cells.map(cell => "{cell}").join(" ") == "0,0 0,1 1,1 2,1 2,0"
  expect network.has(Cell { x: 2, y: 0 }) and not network.has(Cell { x: 3, y: 2 })
}
