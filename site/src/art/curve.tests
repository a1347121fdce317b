test "a blend is written as a path without rounding noise" {
  blended = blend(of("0,0 1,2 3,4 5,6"), of("0,0 2,-2 10,4 5,7"), 7)
  expect path(blended) == "M 0,0 C 1.07,1.72 3.49,4 5,6.07"
}
