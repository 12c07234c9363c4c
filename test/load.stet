// Runs the benchmark's whole load. The digests are those of the plain version, which takes two
// minutes to give them.
import ../bench/main as bench

fn main() {
  if bench.simulate_ints() != -2_214_428_478_879_334_852 { panic("a wrong answer with Ints") }
  if bench.simulate_texts() != -4_905_069_248_838_063_493 { panic("a wrong answer with Texts") }
}
