// The versions that --count picks at random.
import server/scenarios { CommandResult }
import ../main { run_on, sheet_of }

test "ten versions are picked, unless another count is asked for" with scenarios {
  text = "a in 1..1000000\nquestion: [[a]]\nanswer: [[a]]"
  picked = run_on(text)
  expect picked.exit_code == 0
  expect picked.stderr == "exgen: 10 versions in 10 steps: as many as were asked for\n"
  expect run_on(text, "-n 10 --seed 1") == picked
  expect run_on(text, "--seed 2").stdout != picked.stdout
  expect run_on(text, "-n 3 --limit 2").exit_code == 4
  expect run_on(text, "-n 0").exit_code == 2
  expect run_on(text, "-n 3 --all").exit_code == 2
}

test "draws go on where a calculation loops over a wide range" with scenarios {
  text = """
    m, y in -9..9
    x in 1..1000000000
    require y = m*x + 3
    question: What is the slope of y = [[m, 3: terms x, 1]]?
    answer: [[m]]
    """
  printed = """
    Generator

    for m in 0..0:
      for y in 3..3:
        if m = 0:                                             # line 3
          require y - 3 = 0
          let x be each of 1..1000000000
        else:
          require (y - 3) mod m = 0
          let x = (y - 3) / m
          require 1 <= x <= 1000000000
        yield (m, y, x)

    Questions

    1. What is the slope of y = 3?
    2. What is the slope of y = 3?
    3. What is the slope of y = 3?

    Answer key

    1. 0
    2. 0
    3. 0

    """
  expect run_on(text, "--set m=0 --set y=3 -n 3 --limit 1000") == CommandResult {
    stdout: printed,
    stderr: "exgen: note: 2 versions repeat an earlier question\nexgen: 3 versions in 9 steps: as many as were asked for\n",
  }
}

test "horizontal lines are picked from the whole range" with scenarios {
  text = """
    m in -9..9
    k, x, y, u, v in -5000..5000
    require y = m*x + k
    require v = m*u + k
    require x < u
    question: [[x]]
    answer: [[u]]
    """
  settings = each("--set m=0 --set k=3", "--set m=0", "--set k=3")
  ended = run_on(text, "{settings} --set y=3 --set v=3")
  expect ended.exit_code == 0
  questions = (sheet_of(ended) else "").lines().first_items(10)
  expect questions.count(line => line.cut(' ').1?.to_int() is some(x) and x > -4500) >= 5
}

test "a seed's picks from a search that finds more than it has room for" with scenarios {
  text = """
    a in 1..1000000000
    b in 1..1000000000000
    require a < 2
    require b < 2000000
    question: Double [[b]].
    answer: [[2 * b]]
    """
  printed = """
    Generator

    for a in 1..1000000000:
      require a < 2                                           # line 3
      for b in 1..1000000000000:
        require b < 2000000                                   # line 4
        yield (a, b)

    Questions

    1. Double 306492.
    2. Double 272828.
    3. Double 94840.
    4. Double 448493.

    Answer key

    1. 612984
    2. 545656
    3. 189680
    4. 896986

    """
  told = "exgen: 4 versions in 2,000,000 steps: as many as were asked for, but the work limit was reached, so they may favor earlier values (see --limit)\n"
  expect run_on(text, "-n 4 --seed 3 --limit 2000000")
    == CommandResult { exit_code: 4, stdout: printed, stderr: told }
}

test "a seed's picks from a case that's searched and a case that's drawn" with scenarios {
  text = """
    n in 1..100000
    question: Is [[n]] below 30?
    case yes: n < 30
    answer: Yes, by [[30 - n]].
    case no: n >= 30
    answer: No.
    """
  printed = """
    Generator for yes

    for n in 1..100000:
      require n < 30                                          # line 3
      yield (n)

    Generator for no

    for n in 1..100000:
      require n >= 30                                         # line 5
      yield (n)

    Questions

    1. Is 29 below 30?
    2. Is 26835 below 30?
    3. Is 16 below 30?
    4. Is 29611 below 30?
    5. Is 17 below 30?

    Answer key

    1. Yes, by 1.
    2. No.
    3. Yes, by 14.
    4. No.
    5. Yes, by 13.

    """
  told = """
    exgen: cases: yes 3 (cut short), no 2
    exgen: 5 versions in 1,004 steps: as many as were asked for, but the work limit was reached, so they may favor earlier values (see --limit)

    """
  expect run_on(text, "-n 5 --seed 5 --limit 2000")
    == CommandResult { exit_code: 4, stdout: printed, stderr: told }
}
