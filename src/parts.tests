fn names(groups: [List<Size>], parsed: Template) -> Text {
  groups.map(group => group.map(index => parsed.variables[index].name).join(" ")).join(", ")
}

fn parts_in(text: Str) -> Text {
  parsed = template.parse(text)
  names(split(parsed).map(part => part.variables), parsed)
}

fn batches_in(text: Str) -> Text {
  parsed = template.parse(text)
  names(split(parsed)[0].batches(3, parsed.variables), parsed)
}

const two_parts = "k, a, b, c, d, p, q in 1..9\nrequire q = c + d\nrequire p = gcd(a, b)"

test "the parts are in the order of their declarations, and then come other variables" {
  expect parts_in(two_parts) == "a b p, c d q, k"
}

test "a test brings a variable into a part, and doesn't join two parts" {
  expect parts_in("{two_parts}\nrequire k < a") == "k a b p, c d q"
  expect parts_in("{two_parts}\nrequire {each("p < q", "gcd(p, q) = 1")}") == "a b p, c d q, k"
}

test "a total waits for the answers that it adds up, wherever it's written" {
  text = "a, b, c, d, p, q, t in 1..9\nrequire t = p + q\nrequire p = a * b\nrequire q = c * d"
  expect batches_in(text) == "a b p, c d q, t"
}

test "equations that wait for each other go in the order that they're written" {
  text = "a, b, p, x, y in 1..9\nrequire p = gcd(a, b)\nrequire a = x * p\nrequire b = y * p"
  expect batches_in(text) == "a b p, x, y"
}

test "a long equation's last batch has its subject and its widest variables" {
  expect batches_in("p in 0..1\na in 1..99\nb, c, d in 1..9\nrequire p = (a + b + c + d) mod 2")
    == "b, c, p a d"
}
