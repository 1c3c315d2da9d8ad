test "every shape has stitches at every size" {
  for shape in Shape.all {
    for radius in [1.0, 7.0, 30.0] {
      drawn = stitches(shape, radius)
      expect not drawn.is_empty() and not drawn.any(path => path.contains("NaN"))
    }
  }
}
