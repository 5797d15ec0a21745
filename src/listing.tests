import ./planner
import ./template

test "a listing shows loops, early tests and each kind of calculation" {
  source = """
    a in -2..2
    b in 1..6
    x, y, z in -50..50
    require a != 1
    require a * x = b
    require 2 * y = x + b
    require z - y = a
    """
  expect text(planner.compile(template.parse(source))) == """
    for a in -2..2:
      require a != 1                                          # line 4
      for b in 1..6:
        if a = 0:                                             # line 5
          require b = 0
          let x be each of -50..50
        else:
          require b mod a = 0
          let x = b / a
          require -50 <= x <= 50
        require (x + b) mod 2 = 0                             # line 6
        let y = (x + b) / 2
        require -50 <= y <= 50
        let z = a + y                                         # line 7
        require -50 <= z <= 50
        yield (a, b, x, y, z)

    """
}
