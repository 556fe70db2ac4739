# An aging test that cycles through the primary colors.
sequence colors {
  show red 600
  show green 600
  show blue 600
}

repeat 10_000 {
  repeat 5 {
    run colors
  }
  rest 1800
}
