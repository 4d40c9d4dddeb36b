import system { FakeLog, FakeStdout }

test "the walk through prints the tables in README.md" {
  var stdout = FakeStdout.new()
  code = with Console = edit stdout, Log = FakeLog.new() { main() }
  expect code == 0
  expect stdout.out.utf8_lossy() == """
    subroutine  marked   calls      own  inclusive  reused  net saving  entries  evicted  nothing stored  limit  differed  at
    sweep       no           1   50,003    320,003       0           0        0        0               0      0         0
    scale       no      10,000  270,000    270,000       0           0        0        0               0      0         0
    subroutine  marked   calls      own  inclusive  reused  net saving  entries  evicted  nothing stored  limit  differed  at
    sweep       no           1   50,003    320,003       0           0        0        0               0      0         0
    scale       yes     10,000  270,000    270,000       0     -19,999   50,000        0               1      0     9,999  r4 (9,999)
    subroutine  marked   calls     own  inclusive  reused  net saving  entries  evicted  nothing stored  limit  differed  at
    sweep       no           1  50,003     50,435       0           0        0        0               0      0         0
    scale       yes     10,000     432        432   9,984     239,585       48        0               1      0        15  r0 (15)

    """
}
