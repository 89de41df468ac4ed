// Puts an explanation into words.

part of explanation

// A list in a report stops after this many lines, and says how many more there are.
const max_listed = 20

pub Explanation<Input: Owned + Copy + Shown, Output: Owned + Shown> is Shown {
  fn text(self) -> Text {
    match self {
      :surplus(test_index) =>
        "surplus: result {test_index} has no test, or more outputs than its test has inputs"
      :unrepeatable(disagreement) => "unrepeatable: {disagreement}"
      :faulty(diagnosis) => "faulty: {diagnosis}"
      :unfinished(count, first) => "unfinished: {count.with_noun("test lacks", "tests lack")} outputs, starting with test {first}"
      :passed => "passed"
    }
  }
}

pub Disagreement<Input: Owned + Shown, Output: Owned + Shown> is Shown {
  fn text(self) -> Text {
    "after {@inputs}, test {@earlier_test_index} gave {quoted(@earlier_output)} "
      + "and test {@later_test_index} gave {quoted(@later_output)}"
  }
}

pub Diagnosis<Input: Owned + Copy + Shown, Output: Owned + Shown> is Shown {
  fn text(self) -> Text {
    wrong_count = @symptoms.sum(symptom => symptom.test_count)
    summary = "{wrong_count.with_noun("test", "tests")} with a wrong output, "
      + "and {@unfinished_count.with_commas()} unfinished"
    symptoms = listed("{@symptoms.size.with_noun("symptom", "symptoms")}:", @symptoms)
    suspects = if @suspects.is_empty() {
      "no single wrong transition explains the results"
    } else {
      count = @suspects.size.with_noun("suspect", "suspects")
      listed("{count}, if a single transition is wrong:", @suspects)
    }

    "{summary}\n{symptoms}\n{suspects}"
  }
}

pub Symptom<Input: Owned + Copy + Shown, Output: Owned + Shown> is Shown {
  fn text(self) -> Text {
    "{quoted(@input)} in state {@state}: "
      + "expected {quoted(@expected)}, but got {quoted(@actual)}, "
      + "in {@test_count.with_noun("test", "tests")} "
      + "(test {@example_test_index}, after {@example_inputs})"
  }
}

pub Suspect<Input: Owned + Copy + Shown, Output: Owned + Shown> is Shown {
  fn text(self) -> Text {
    "{quoted(@input)} in state {@state} goes to {@next_state} and gives {quoted(@output)}"
  }
}

fn listed<T: Shown>(heading: Str, items: [T]) -> Text {
  var text = "{heading}"
  for item in items.first_items(max_listed) { text.add("\n  {item}") }
  if items.size > max_listed {
    text.add("\n  and {(items.size - max_listed).with_commas()} more")
  }

  text
}
