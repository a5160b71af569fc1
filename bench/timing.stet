// What the benchmarks share.
import cowspace { Fault }

// Prints the mean time of a call, which is given its number.
pub fn time(name: Str, calls: Int, call: fn(Int) fails Fault) {
  start = Clock.monotonic()
  for number in 0..calls { call(number) }
  nanoseconds = (Clock.monotonic() - start).float_seconds() * 1e9 / F64(calls)
  Console.print("  {name.pad_end(44)}{nanoseconds.to_fixed(1).pad_start(9)} ns")
}

// An aligned address that's far from the last one. The size must be a power of two.
pub fn scattered(number: Int, size: Int) -> Int { (number *% 0x9e37_79b1 *% 8) & (size - 1) }
