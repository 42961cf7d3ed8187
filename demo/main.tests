import system { FakeLog, FakeStdout }

test "all three replicas end with the committed items" {
  var stdout = FakeStdout.new()
  code = with Console = edit stdout, Log = FakeLog.new() { main() }
  expect code == 0
  expect stdout.out.utf8_lossy().trim_end() == """
    Bea refuses, and hints at entry 0 of term 0
    Bea appends through entry 1 of term 1
    Ann refuses, and hints at entry 2 of term 1
    Ann replaces her tail, through entry 2 of term 2
    Ann ignores her disk's late notice
    Ann already has entry 2 of term 2
    Cat refuses, and hints at entry 0 of term 0
    Cat installs a snapshot through entry 2 of term 2
    Ann: bread, apples
    Bea: bread, apples
    Cat: bread, apples
    """
}
