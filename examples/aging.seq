# An aging test that cycles through colors, brightness levels and rests.
setting brightness 50
setting temperature 25

sequence colors {
  show red 600
  show green 600
  show blue 600
}

repeat 4 step temperature by 15 {
  repeat 2_500 {
    repeat 5 step brightness from 20 by 20 {
      run colors
    }
    show white 900  # at brightness 50 again
    { set brightness 0; rest 900 }
  }
}
