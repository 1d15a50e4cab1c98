import ./samples { bay_called, house_with }

fn rooms_along(wall: Str) -> List<Int> {
  List.filled_by(6, index => Int(room_of(bay_called("{wall}{index + 1}"))))
}

expect rooms_along("n") == [0, 0, 1, 1, 2, 2]
expect rooms_along("e") == [2, 2, 5, 5, 8, 8]
expect rooms_along("s") == [6, 6, 7, 7, 8, 8]
expect rooms_along("w") == [0, 0, 3, 3, 6, 6]
expect parse_bay(each("", "n", "n0", "n7", "x1", "n11")) is none

test "bricking up the middle of a wide window splits it, and reopening doesn't mend it" {
  var home = house_with("s1+s2+s3+s4")
  home.remodel(:brick(bay_called("s2")))
  expect home == house_with("s1 s3+s4")
  home.remodel(:open(bay_called("s2")))
  expect home == house_with("s1 s2 s3+s4")
}

test "a job that makes no sense is refused" {
  var home = house_with("n1+n2 n6 e1")
  expect home.remodel(:open(bay_called("n1"))) fails Refusal { reason: "n1 is already open." }
  expect home.remodel(:brick(bay_called("n3"))) fails Refusal {
    reason: "n3 is already bricked up.",
  }

  expect home.remodel(:merge(bay_called("n1"))) fails Refusal {
    reason: "n1 and n2 are already merged.",
  }

  expect home.remodel(:merge(bay_called(each("n2", "n5", "n6", "w6")))) fails Refusal { .. }
}
