test "a drag belongs to the pointer that started it, until it ends" {
  (first, second) = (PointerEvent { id: 1 }, PointerEvent { id: 2 })
  var drag = Drag<Int>()
  expect drag.start(first, 10) and not drag.start(second, 20)
  drag.update(11)
  expect drag.made_by(first) == 11 and drag.made_by(second) is none

  expect drag.end() == 11
  expect drag.made_by(first) is none and drag.end() is none
  expect drag.start(second, 20) and drag.made_by(second) == 20
}

test "only the main button starts a drag" {
  var drag = Drag<Int>()
  expect not drag.start(PointerEvent { button: each(1, 2) }, 10) and drag.state is none
}

test "each hour has an equal share of the width, and the first and last run on past it" {
  expect [-50.0, 9.9, 10.0, 159.9, 400.0].map(x => hour_under(PointerEvent { x, width: 160.0 }))
    == [6, 6, 7, 21, 21]
}
