test "every scene can be built, and has each of its layout's boxes" {
  for scene in Scene.all {
    places = scene.yard().rings.flat_map(ring => ring.cells.map(cell => cell.place))
    expect places.sorted() == List.filled_by(scene.layout().box_count(), place => place)
  }
}

expect Scene.overtaking.yard().rings.map(ring => ring.lengths) == [[7, 4, 2, 1]]
expect Scene.eight.yard().rings.map(ring => ring.lengths) == [[8, 6, 5, 4, 3, 2, 1]]
