import server/scenarios
import ./program { play, with_program }

const readme: [u8] = embed "../../README.md"

test "the first game in README.md runs as it's shown" with scenarios {
  page = readme.utf8_lossy()
  shown = page.split_text("```").filter_map(block => block.strip_prefix("text"))
  expect page.contains("tmp/main --seed 5 --side mouse\n") and page.contains("Type `e3 e4`")
  with_program(() => {
    output = play("--side mouse", ["e3 e4"], seed: 5)
    expect shown.size == 2 and shown.all(block => output.contains(block))
  })
}
