// People copy README.md's examples, so each is a file in demo/readme/, with tests beside it.

const readme: [u8] = embed "../README.md"
const first_census: [u8] = embed "../demo/readme/first_census.stet"
const first_hunt: [u8] = embed "../demo/readme/first_hunt.stet"

test "README.md's examples are just those that are tested" {
  shown = readme.utf8_lossy()
    .split_text("```stet\n")
    .list()[1..]
    .map(rest => rest.cut_text("```").0.replace("import local/census", "import census"))
  expect shown == [first_census.utf8_lossy(), first_hunt.utf8_lossy()]
}
