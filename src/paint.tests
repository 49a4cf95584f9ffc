test "it keeps colors as a plain list does" (strokes: List<(Cell, Color)>) {
  var paint = Paint {}, model = List.filled(64, Color.white)
  for (cell, color) in strokes {
    paint.set(cell, color)
    model[cell] = color
  }

  for cell in 0..64 {
    expect paint.color(cell) == model[cell]
    expect grid.has(paint.differences(Paint {}), cell) == (model[cell] != :white)
  }
}
