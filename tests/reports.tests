import conformance { Model, Suite, Test, explore }
import ./turnstile { explained }

fn report(results: [Str]) -> List<Text> { "{explained(results)}".lines().map(line => "{line}") }

expect report(["FF", "FFT", "FTF"]) == ["passed"]
expect report(["FF", "FF"]) == ["unfinished: 2 tests lack outputs, starting with test 1"]
expect report(["FF", "FFT", "F"]) == ["unfinished: 1 test lacks outputs, starting with test 2"]

expect report(["FF", "FFT", "TTF"])
  == ["unrepeatable: after [coin], test 1 gave false and test 2 gave true"]

expect report(["TF", "FFTF"])
  == ["surplus: result 1 has no test, or more outputs than its test has inputs"]

expect report(["T"]) == [
  "faulty: 1 test with a wrong output, and 2 unfinished",
  "1 symptom:",
  "  push in state []: expected false, but got true, in 1 test (test 0, after [push])",
  "2 suspects, if a single transition is wrong:",
  "  push in state [] goes to [] and gives true",
  "  push in state [] goes to [coin] and gives true",
]

expect report(["TT", "FTT", "FTT"]) == [
  "faulty: 3 tests with a wrong output, and 0 unfinished",
  "2 symptoms:",
  "  push in state []: expected false, but got true, in 2 tests (test 0, after [push])",
  "  coin in state [coin]: expected false, but got true, in 1 test (test 1, after [coin, coin])",
  "no single wrong transition explains the results",
]

test "a long list is shortened, and says by how much" {
  (size, last_line) =
    each((20, "  1 in state [] goes to [1, 1"), (21, "  and 1 more"), (1500, "  and 1,480 more"))
  model = explore(0, [1], (count, amount) => ((count + amount) % size, count))
  suite = Suite<Int, Int> { tests: [Test { inputs: [1], expected: [0] }] }
  text = "{model.explain(suite, [[7]])}"
  lines = text.lines()
  expect lines[3] == "{size.with_commas()} suspects, if a single transition is wrong:"
  expect lines.count(line => line.contains(" goes to ")) == 20
  expect lines[lines.size - 1].starts_with(last_line)
}

test "a long list of symptoms is shortened too" {
  model = explore(0, List.filled_by(22, input => input), (state, input) => (state, input))
  suite = model.suite(0, 100)
  text = "{model.explain(suite, suite.tests.map(case => case.inputs.map(input => input + 100)))}"
  lines = text.lines()
  expect lines[1] == "22 symptoms:"
  for input in 0..20 {
    expect lines[2 + input].starts_with("  {input} in state []: ")
  }

  expect lines[21..] == [
    "  19 in state []: expected 19, but got 119, in 1 test (test 19, after [19])",
    "  and 2 more",
    "no single wrong transition explains the results",
  ]
}

data Voltage { volts: Int }

Voltage is Shown {
  fn text(self) -> Text { "{@volts} V" }
}

test "a type's own text isn't quoted" {
  model = explore(0, [1], (state, _) => (state, Voltage { volts: 5 }))
  expect model.suite(0, 100).first_mismatch([[Voltage { volts: 3 }]]) is some(mismatch)
    and "{mismatch}" == "test 0, after [1]: expected 5 V, but got 3 V"
}

test "a Char is quoted" {
  letters: List<Char> = ['a']
  model = explore(0, letters, (state, letter) => (state, letter))
  expect model.suite(0, 100).first_mismatch([[' ']]) is some(mismatch)
    and "{mismatch}" == "test 0, after ['a']: expected 'a', but got ' '"
}

fn modem() -> Model<Text, Text> {
  commands: List<Text> = ["AT"]
  explore(0, commands, (state, _) => (state, Text("OK")))
}

fn modem_mismatch(outputs: List<Text>) -> Text {
  mismatch = modem().suite(0, 100).first_mismatch([outputs]) else return "passed"
  "{mismatch}"
}

expect modem_mismatch(["OK "]) == `test 0, after ["AT"]: expected "OK", but got "OK "`
expect modem_mismatch([""]) == `test 0, after ["AT"]: expected "OK", but got ""`
expect modem_mismatch(["OK\r\n"]) == `test 0, after ["AT"]: expected "OK", but got "OK\x0d\n"`
expect modem_mismatch([]) == `test 0, after ["AT"]: expected "OK", but got no output`
expect modem_mismatch(["OK", ""]) == `test 0, after ["AT"]: expected no more outputs, but got ""`

test "an explanation quotes text" {
  suite = modem().suite(0, 100)
  expect "{modem().explain(suite, [["OK "]])}".lines() == [
    "faulty: 1 test with a wrong output, and 0 unfinished",
    "1 symptom:",
    `  "AT" in state []: expected "OK", but got "OK ", in 1 test (test 0, after ["AT"])`,
    "1 suspect, if a single transition is wrong:",
    `  "AT" in state [] goes to [] and gives "OK "`,
  ]

  expect "{modem().explain(Suite { tests: suite.tests + suite.tests }, [["OK"], ["OK "]])}"
    == `unrepeatable: after ["AT"], test 0 gave "OK" and test 1 gave "OK "`
}

// Every message about a model that answers one command, on a rig that gives another answer. Each
// text that's printed as it would be in a list is replaced by its role.
fn outlines(command: Text, answer: Text, given: Text) -> List<Text> {
  model = explore(0, [command], (state, _) => (state, answer))
  suite = model.suite(0, 100)
  runs: List<List<List<Text>>> = [[[given]], [[]], [[answer, given]], [], [[answer], [given]]]
  var messages = runs.map(results => "{suite.first_mismatch(results) else panic("none is right")}")
  for tests in [suite.tests, suite.tests + suite.tests] {
    messages += runs.map(results => "{model.explain(Suite { tests }, results)}")
  }

  for (text, role) in [(command, "COMMAND"), (answer, "ANSWER"), (given, "GIVEN")] {
    list = "{[text]}"
    messages = messages.map(message => message.replace(list[1..list.size - 1], role))
  }

  messages
}

// The letters at their ends keep one text from being found inside another.
test "whatever the text, a message only has it quoted and escaped" (a: Text, b: Text, c: Text) {
  expect outlines("a{a}a", "b{b}b", "c{c}c") == outlines("a", "b", "c")
}
