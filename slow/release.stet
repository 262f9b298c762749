// Releases a user's program that makes every call. It takes over a minute, so the gate doesn't run
// it. After changing a claim or a `require`, run `stet run slow/release.stet`.
//
// A user's release proves the package's guards again, for the user's types, and that can fail
// although `stet prove` passes here. It does if a `proved require` calls the package's own code,
// even by way of a spec function, or indexes a list.

import exec
import io

data NotReleased { report: Text }

fn main() {
  package = io.real_path(".")
  io.with_temp_folder(folder => {
    there = exec.Start { folder }
    io.save("{folder}/package.stet", "stet 2\n")
    _ = exec.output("stet add {exec.any_argument(package)} local/uncertain", there)
    io.save("{folder}/example.stet", io.read_text("test/every_call.txt"))
    released = exec.run("stet release example.stet -o example", there)
    report = concat([released.unchecked_output, released.error]).utf8_lossy()
    if released.code() != 0 { fail NotReleased { report } }
  })
}
