// Runs the site that README.md shows, and expects the output that it shows.
import server/scenarios
import ./main { expect_failing, expect_report }

const readme: Str = embed "../README.md"

// The contents of each fenced block in this language.
fn blocks_of(language: Str) -> List<Str> {
  readme.split_text("```").filter_map(piece => piece.strip_prefix("{language}\n"))
}

test "README.md's first site gives its report and its verdict" with scenarios {
  [source] = blocks_of("json") else panic("it shows one site")
  [report, verdicts] = blocks_of("text") else panic("it shows two outputs")
  expect_report(source, report)
  expect_failing(source, verdicts)
}
