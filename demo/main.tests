import system { FakeLog, FakeStdout }

test "the demo reports on each template" {
  var stdout = FakeStdout.new()
  code = with Console = edit stdout, Log = FakeLog.new() { main() }
  expect code == 0
  expect stdout.out.utf8_lossy().lines() == [
    `host: "web-" [\-0-9a-z]* (length 12 to 56)`,
    "  fits in 32 characters: maybe",
    "  contains a slash: never",
    `  is "admin": never`,
    `short host: "web-" [\-0-9a-z]* (length 12 to 32)`,
    "  fits in 32 characters: always",
    "  contains a slash: never",
    `  is "admin": never`,
    "upload: [^]* (length 0 to 32)",
    "  fits in 32 characters: always",
    "  contains a slash: maybe",
    `  is "admin": maybe`,
    `path: "/home" [/a-z]* (length 5 or more)`,
    "  fits in 32 characters: maybe",
    "  contains a slash: always",
    `  is "admin": never`,
  ]
}
