test "the line is colored by her latest try at each row" {
  var learned = Progress.new()
  learned.record(1, :lost)
  learned.record(1, :clean)
  learned.record(2, :mistimed)
  learned.record(3, :lost)
  expect [1, 2, 3, 4].map(row => row_style(learned, row))
    == [styles.right, styles.mistimed, styles.wrong, styles.line]
}
