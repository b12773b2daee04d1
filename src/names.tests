import ./helpers { refusal_from }

test "a function's own names hide the file's" {
  names = Names.of(Program.of("a = b = 1\ndef f(c):\n  c = a\n  for b, (d, e[0]) in c:\n    pass"))
  inside = Scope.function("f")
  expect names.find(inside, "a")?.scope == :file and names.find(inside, "b")?.scope == inside
  expect names.find(inside, "d")?.scope == inside and names.find(:file, "d") is none
  expect names.find(inside, "e") is none
  expect names.meaning(Variable { scope: inside, name: "c" }) == :parameter
}

fn refusal_of(source: Str) -> Text { refusal_from(() => Names.of(Program.of(source))) }

test refusal_of {
  "def f():\n  pass\nf = 1"            => "3: `f` already stands for something else"
  "def f():\n  pass\ndef f():\n  pass" => "3: `f` already stands for something else"
  "pi = 3\nfrom math import pi"        => "2: `pi` already stands for something else"
  "def f():\n  f = 1"                  => "accepted"
}
