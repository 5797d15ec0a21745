// Which variables a generator loops over, and which it calculates.
import server/scenarios { CommandResult }
import ../main { run_on }

fn five_squares(condition: Str) -> Text {
  """
    a, b, c, d, e in 1..100
    s in 1..1000000
    require s = a^2 + b^2 + c^2 + d^2 + e^2
    require {condition}
    question: Add the squares of [[a]], [[b]], [[c]], [[d]] and [[e]].
    answer: [[s]]
    """
}

test "an answer that has to be a multiple of 5 is still calculated" with scenarios {
  printed = """
    Generator

    for a in 1..100:
      for b in 1..100:
        for c in 1..100:
          for d in 1..100:
            for e in 1..100:
              let s = a^2 + b^2 + c^2 + d^2 + e^2             # line 3
              require 1 <= s <= 1000000
              require s mod 5 = 0                             # line 4
              yield (a, b, c, d, e, s)

    """
  expect run_on(five_squares("s mod 5 = 0"), "--plan") == CommandResult { stdout: printed }
}

test "an answer that has to be coprime to 30 is still calculated" with scenarios {
  text = """
    a in 1..4
    b in 1..5
    c in 1..6
    s in 1..40
    require s = a^2 + b^2 + c^2
    require gcd(s, 30) = 1
    question: Add the squares of [[a]], [[b]] and [[c]].
    answer: [[s]]
    """
  printed = """
    Generator

    for a in 1..4:
      for b in 1..5:
        for c in 1..6:
          let s = a^2 + b^2 + c^2                             # line 5
          require 1 <= s <= 40
          require gcd(s, 30) = 1                              # line 6
          yield (a, b, c, s)

    Questions

    1. Add the squares of 1, 1 and 3.
    2. Add the squares of 1, 3 and 1.
    3. Add the squares of 1, 3 and 3.
    4. Add the squares of 2, 2 and 3.
    5. Add the squares of 2, 3 and 2.
    6. Add the squares of 2, 3 and 4.
    7. Add the squares of 2, 4 and 3.
    8. Add the squares of 3, 1 and 1.
    9. Add the squares of 3, 1 and 3.
    10. Add the squares of 3, 2 and 2.
    11. Add the squares of 3, 2 and 4.
    12. Add the squares of 3, 3 and 1.
    13. Add the squares of 3, 4 and 2.
    14. Add the squares of 4, 2 and 3.
    15. Add the squares of 4, 3 and 2.

    Answer key

    1. 11
    2. 11
    3. 19
    4. 17
    5. 17
    6. 29
    7. 29
    8. 11
    9. 19
    10. 17
    11. 29
    12. 19
    13. 29
    14. 29
    15. 29

    """
  expect run_on(text, "--all --limit 500") == CommandResult {
    stdout: printed,
    stderr: "exgen: 15 versions in 341 steps: there are no others\n",
  }
}

test "a condition on a remainder or a gcd gets the loops that `whole` does" with scenarios {
  condition = each("whole(s / 5)", "s mod 5 = 0", "s mod 5 = 2", "gcd(s, 10) = 1")
  ended = run_on(five_squares(condition), "--limit 1000")
  expect ended.exit_code == 0
  expect ended.stdout.contains("for e in 1..100:\n          let s = ")
}

test "rare multiples are looped over, where that lets a full run finish" with scenarios {
  text = """
    a, b, c in 1..200
    v in 1..100000
    require v = a * b * c
    require v mod 10000 = 0
    """
  printed = """
    Generator

    for v in 1..100000:
      require v mod 10000 = 0                                 # line 4
      for a in 1..200:
        for b in 1..200:
          if a * b = 0:                                       # line 3
            require v = 0
            let c be each of 1..200
          else:
            require v mod (a * b) = 0
            let c = v / (a * b)
            require 1 <= c <= 200
          yield (a, b, c, v)

    """
  expect run_on(text, "--plan") == CommandResult { stdout: printed }
}

test "six fractions are reduced in order" with scenarios {
  text = """
    a, b, c, d, e, f, g, h, i, j, k, l in 10..99
    p, q, r, s, t, u in 1..50
    require p = gcd(a, b) and q = gcd(c, d) and r = gcd(e, f)
    require s = gcd(g, h) and t = gcd(i, j) and u = gcd(k, l)
    question: Reduce [[a]]/[[b]], [[c]]/[[d]], [[e]]/[[f]], [[g]]/[[h]], [[i]]/[[j]], [[k]]/[[l]].
    answer: Divide by [[p]], [[q]], [[r]], [[s]], [[t]], [[u]].
    """
  printed = """
    Generator

    for a in 10..99:
      for b in 10..99:
        let p = gcd(a, b)                                     # line 3
        require 1 <= p <= 50
        for c in 10..99:
          for d in 10..99:
            let q = gcd(c, d)                                 # line 3
            require 1 <= q <= 50
            for e in 10..99:
              for f in 10..99:
                let r = gcd(e, f)                             # line 3
                require 1 <= r <= 50
                for g in 10..99:
                  for h in 10..99:
                    let s = gcd(g, h)                         # line 4
                    require 1 <= s <= 50
                    for i in 10..99:
                      for j in 10..99:
                        let t = gcd(i, j)                     # line 4
                        require 1 <= t <= 50
                        for k in 10..99:
                          for l in 10..99:
                            let u = gcd(k, l)                 # line 4
                            require 1 <= u <= 50
                            yield (a, b, c, d, e, f, g, h, i, j, k, l, p, q, r, s, t, u)

    """
  expect run_on(text, "--plan") == CommandResult { stdout: printed }
}

test "ten last digits are calculated in order" with scenarios {
  text = """
    n1, n2, n3, n4, n5, n6, n7, n8, n9, n10 in 100..999
    d1, d2, d3, d4, d5, d6, d7, d8, d9, d10 in 0..9
    require d1 = n1 mod 10
    require d2 = n2 mod 10
    require d3 = n3 mod 10
    require d4 = n4 mod 10
    require d5 = n5 mod 10
    require d6 = n6 mod 10
    require d7 = n7 mod 10
    require d8 = n8 mod 10
    require d9 = n9 mod 10
    require d10 = n10 mod 10
    question: Q
    answer: A
    """
  printed = """
    Generator

    for n1 in 100..999:
      let d1 = n1 mod 10                                      # line 3
      require 0 <= d1 <= 9
      for n2 in 100..999:
        let d2 = n2 mod 10                                    # line 4
        require 0 <= d2 <= 9
        for n3 in 100..999:
          let d3 = n3 mod 10                                  # line 5
          require 0 <= d3 <= 9
          for n4 in 100..999:
            let d4 = n4 mod 10                                # line 6
            require 0 <= d4 <= 9
            for n5 in 100..999:
              let d5 = n5 mod 10                              # line 7
              require 0 <= d5 <= 9
              for n6 in 100..999:
                let d6 = n6 mod 10                            # line 8
                require 0 <= d6 <= 9
                for n7 in 100..999:
                  let d7 = n7 mod 10                          # line 9
                  require 0 <= d7 <= 9
                  for n8 in 100..999:
                    let d8 = n8 mod 10                        # line 10
                    require 0 <= d8 <= 9
                    for n9 in 100..999:
                      let d9 = n9 mod 10                      # line 11
                      require 0 <= d9 <= 9
                      for n10 in 100..999:
                        let d10 = n10 mod 10                  # line 12
                        require 0 <= d10 <= 9
                        yield (n1, n2, n3, n4, n5, n6, n7, n8, n9, n10, d1, d2, d3, d4, d5, d6, d7, d8, d9, d10)

    Questions

    1. Q
    2. Q
    3. Q
    4. Q
    5. Q
    6. Q
    7. Q
    8. Q
    9. Q
    10. Q

    Answer key

    1. A
    2. A
    3. A
    4. A
    5. A
    6. A
    7. A
    8. A
    9. A
    10. A

    """
  expect run_on(text, "--limit 10000") == CommandResult {
    stdout: printed,
    stderr: "exgen: note: 9 versions repeat an earlier question\nexgen: 10 versions in 200 steps: as many as were asked for\n",
  }
}

test "a total is calculated after the parts that it adds up" with scenarios {
  text = """
    a, b, c, d, e, f, g, h in 10..99
    p, q, r, s in 1..50
    total in 4..200
    require total = p + q + r + s
    require p = gcd(a, b) and q = gcd(c, d)
    require r = gcd(e, f) and s = gcd(g, h)
    """
  printed = """
    Generator

    for a in 10..99:
      for b in 10..99:
        let p = gcd(a, b)                                     # line 5
        require 1 <= p <= 50
        for c in 10..99:
          for d in 10..99:
            let q = gcd(c, d)                                 # line 5
            require 1 <= q <= 50
            for e in 10..99:
              for f in 10..99:
                let r = gcd(e, f)                             # line 6
                require 1 <= r <= 50
                for g in 10..99:
                  for h in 10..99:
                    let s = gcd(g, h)                         # line 6
                    require 1 <= s <= 50
                    let total = p + q + r + s                 # line 4
                    require 4 <= total <= 200
                    yield (a, b, c, d, e, f, g, h, p, q, r, s, total)

    """
  expect run_on(text, "--plan") == CommandResult { stdout: printed }
}
