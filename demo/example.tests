const readme: [u8] = embed "../README.md"
const source: [u8] = embed "example.stet"

test "the README's example is this one" {
  code = source.utf8_lossy().cut_text("import ").1 else panic("no import")
  expect readme.contains("```stet\nimport local/{code}```")
}
