import system { FakeLog, FakeStdout }

const readme: [u8] = embed "../README.md"
const demo: [u8] = embed "real_clock.stet"

test "README.md shows this program, and what it prints" {
  var stdout = FakeStdout.new()
  with Console = edit stdout, Log = FakeLog.new() { main() }
  code = demo.utf8_lossy().cut_text("import wakeups").1 else panic("the demo imports the package")
  printed = stdout.out.utf8_lossy().lines().map(line => "    {line}\n").join("")
  expect readme.contains(
    "import clock\nimport power/wakeups{code}```\n\nThat prints:\n\n{printed}\n"
  )
}
