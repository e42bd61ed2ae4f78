fn fits_somehow(menus: [List<Load>], first_room: Int, second_room: Int) -> Bool {
  menu = menus.first() else return 0 <= first_room and 0 <= second_room
  menu.any(item => fits_somehow(menus[1..], first_room - item.first, second_room - item.second))
}

test "a few menus may fit just if some pick does" (drawn: List<List<(i8, i8)>>, room: (i8, i8)) {
  menus = drawn.first_items(6).map(menu => {
    menu.first_items(4).map(((first, second)) => Load { first, second })
  })

  expect may_fit(menus, room.0, room.1) == fits_somehow(menus, room.0, room.1)
}

// No two picks have the same totals, and none beats another. The first total is always even.
fn hardest_menus(count: Size) -> List<List<Load>> {
  List.filled_by(count, at => {
    List.filled_by(3, times => Load {
      first: 2 * times * 3.pow(at),
      second: -2 * times * 3.pow(at),
    })
  })
}

test "twenty menus of three items are always settled, and more may be given up on" {
  expect may_fit(hardest_menus(20), 1000, -1000)
  expect not may_fit(hardest_menus(20), 1001, -1001)
  expect may_fit(hardest_menus(30), 1001, -1001)
}
