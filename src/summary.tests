import ./scoring { Score }

fn shown_average(points: [Size]) -> Text { average(points)?.text() else "" }

test shown_average {
  []           => ""
  [0]          => "0.0"
  [1000]       => "1000.0"
  [1, 0, 0]    => "0.3"
  [1, 1, 0]    => "0.7"
  [1, 0, 0, 0] => "0.3"
  [3, 0, 0, 0] => "0.8"
}

test "a half that a float would put just below is rounded up too" {
  expect shown_average(List.filled_by(20, i => if i < 3 { 2 } else { 1 })) == "1.2"
}

fn commonest_of(hints: [(Size, Str)]) -> (Text, Int)? {
  commonest_hint(hints.map(((line, hint)) => {
    Counted { line, score: Score { mark: :wrong(hint), points: 0 } }
  }))
}

test commonest_of {
  []                                       => none
  [(2, "a"), (3, "b"), (4, "b")]           => ("b", 2)
  [(5, "a"), (3, "b"), (4, "c")]           => ("b", 1)
  [(3, "a"), (4, "a"), (5, "b"), (2, "b")] => ("b", 2)
}
