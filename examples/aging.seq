# An aging test that cycles through colors, brightness levels and rests.
rate 60
setting brightness 50
setting temperature 25

sequence colors {
  show red 10s
  show green 10s
  show blue 10s
}

repeat 4 step temperature by 15 {
  repeat 2_500 {
    repeat 5 step brightness from 20 by 20 {
      run colors
    }
    show white 15s  # at brightness 50 again
    { set brightness 0; rest 15s }
  }
}
