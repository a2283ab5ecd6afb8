fn windows(length: Size, arrival: Size) -> List<(Int, Int)> {
  var found = List<(Int, Int)>()
  for index in 0..length {
    if window_around(index, length, arrival) is some(window) {
      expect window.start <= index < window.end
      found.push_unique((window.start, window.end))
    }
  }

  found
}

test windows {
  0, 0      => []
  45, 0     => []
  50, 0     => [(7, 34)]
  200, 0    => [(30, 55), (55, 150)]
  1000, 0   => [(75, 100), (100, 150), (150, 250), (250, 450), (450, 900)]
  1000, 100 => [(115, 140), (140, 190), (190, 290), (290, 490), (490, 910)]
  1000, 955 => []
}

test "windows are never short, don't overlap, and leave draws to fit the step size" {
  arrival = each(0, 1, 300)
  for length in 0..700 {
    found = windows(length, arrival)
    for i, (start, end) in found {
      expect start >= arrival and end - start >= 25 and length - end >= 15
      expect i == 0 or start == found[i - 1].1
    }
  }
}
