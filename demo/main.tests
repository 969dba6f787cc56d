import system { FakeLog, FakeStdout }

test "the focus rings are merged, and the paddings aren't" {
  var stdout = FakeStdout.new()
  code = with Console = edit stdout, Log = FakeLog.new() { main() }
  expect code == 0
  expect stdout.out.utf8_lossy().lines() == [
    `.button__root{padding:.5rem 1rem}`
      + `.button__root:focus-visible,.card__root:focus-visible{outline:2px solid #36f}`
      + `.button__root-primary{background:#36f;color:white}`
      + `@media screen and (min-width:40em){.button__root{padding:.75rem 1.5rem}}`
      + `.card__root{padding:.5rem 1rem}`
      + `.dark .card__root>.card__title{color:#fffc}`,
    "button .root is button__root",
    "button .root-primary is button__root-primary",
    "card .root is card__root",
    "card .title is card__title",
  ]
}
