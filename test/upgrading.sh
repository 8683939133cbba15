#!/bin/sh
# A program that recorded its saved types with an earlier version of the package can be released with
# this one, and has nothing to accept. helpers/recorded/ is that program's saved/ folder.
. test/helpers/user.sh

new_program upgrading <<'END'
import bytes
import debug/ochiai { Evidence }

fn main() {
  var evidence = Evidence<Text>.new(keeps_failures: true)
  evidence.record(["a"], :failed)
  Console.print("{bytes.try_decode<Evidence<Text>>(bytes.encode(evidence)) is not none}")
}
END
cp -R "$package/test/helpers/recorded" saved
quietly stet release
test "$(out/main)" = true
