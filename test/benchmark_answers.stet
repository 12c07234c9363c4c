// Runs the whole benchmark, and checks its answers. The digests are those of the plain version,
// which takes two minutes to give them.
import ../bench/main as bench
import ./support/checking { check }

fn main() {
  check(bench.simulate_ints() == -2_214_428_478_879_334_852, "answer with Ints")
  check(bench.simulate_texts() == -4_905_069_248_838_063_493, "answer with Texts")
}
