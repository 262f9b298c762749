// Discards nearly all of 200,000 writes, and checks that the process gets their memory back.

import runtime
import tasks
import uncertain { UncertainMap }

table Discard | kept: Int {
  settle_all  | 1
  settle_most | 1001
  put         | 2
  assume      | 1
}

data WrongCount { discard: Discard, kept: Int }
data TooMuchInUse { discard: Discard, megabytes: Int }

const size = 200_000

fn megabytes_in_use() -> Int {
  // The reading is a sample, which may be some milliseconds old.
  _ = tasks.sleep(50ms)
  bytes = runtime.read(:memory) else panic("a native build knows its memory")
  bytes / 1_000_000
}

fn check(discard: Discard) {
  // An array is stored in place, so dropping it frees nothing by itself.
  value = [u8(1); 4096]
  var map = UncertainMap<Int, [u8; 4096]>.new()
  placeholders = List.filled_by(size, _ => map.placeholder([0, 1]))
  for p in placeholders { map.write(p, value) }
  match discard {
    :settle_all => for p in placeholders { map.settle(p, 0) }
    :settle_most => for p in placeholders[..size - 1000] { map.settle(p, 0) }
    :put => for key in [0, 1] { map.put(key, value) }
    :assume => map.assume(0, map.read(0)[size].condition)
  }

  megabytes = megabytes_in_use()
  kept = map.write_count()
  Console.print("{discard}: {kept} kept, in {megabytes} MB")
  if kept != discard.kept { fail WrongCount { discard, kept } }
  if megabytes >= 100 { fail TooMuchInUse { discard, megabytes } }
}

fn main() {
  for discard in Discard.all { check(discard) }
}
