import system { FakeLog, FakeStdout }

test "the demo prints nine builds, and finds that no Mac build is 32-bit" {
  var stdout = FakeStdout.new()
  code = with Console = edit stdout, Log = FakeLog.new() { main() }
  expect code == 0
  expect stdout.out.utf8_lossy().lines() == [
    "linux gcc 64-bit release",
    "windows gcc 32-bit debug",
    "linux clang 64-bit debug",
    "mac clang 64-bit release",
    "windows clang 64-bit release",
    "windows msvc 32-bit release",
    "linux gcc 32-bit release",
    "windows msvc 64-bit debug",
    "mac clang 64-bit debug",
    "impossible: os=linux, compiler=msvc",
    "impossible: os=mac, compiler=gcc",
    "impossible: os=mac, compiler=msvc",
    "impossible: os=mac, bits=32",
    "impossible: compiler=clang, bits=32",
  ]
}
