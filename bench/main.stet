// The work that the package is tuned for: a simulation that's replayed and reported on while it's
// written. It prints a digest of every answer, so that two builds can be compared, and then where
// the time went.
//
//     stet build bench/main.stet -o tmp/bench && tmp/bench [REPEATS]
import random
import versioned_array { VersionedArray }

type Phase = fill | write | scattered | runs | near_diffs | far_diffs | copies | histories | prunes

// The recording has 20 chapters. Each ends with a pin, a long diff and a copy.
const chapters = 20

// How the simulation makes a value, and sums one up in a number.
trait Sample {
  from_number(number: Int) -> Self
  digest(self) -> Int
}

Int is Sample {
  fn from_number(number: Int) -> Int { number }
  fn digest(self) -> Int { self }
}

Text is Sample {
  fn from_number(number: Int) -> Text { "unit {number}" }
  fn digest(self) -> Int { @size + Int(@bytes[@size - 1]) }
}

type Simulation<T: Owned + Equal + Copy + Sample> {
  array: VersionedArray<T>,
  rng: random.Rng,
  busy: List<Int> = [],
  digest: Int = 0,
  times: List<Duration> = List.filled(Phase.all.size, 0s),
  lap_start: MonotonicTime,
}

fn Simulation.note(edit self, answer: Int) { @digest = @digest *% 31 +% answer }

// Charges the time since the last lap to a phase.
fn Simulation.lap(edit self, phase: Phase) {
  now = Clock.monotonic()
  @times[Int(phase)] += now - @lap_start
  @lap_start = now
}

fn Simulation.any_value(edit self) -> T { T.from_number(@rng.below(1_000_000)) }

fn Simulation.any_version(edit self) -> Int { 1 + @rng.below(@array.latest) }

fn Simulation.fill(edit self, cells: Int) {
  for _ in 0..cells { @array.push(@any_value()) }
  _ = @array.commit()

  // The last few cells may be popped, so none of them is busy.
  for _ in 0..cells / 100 { @busy.push(@rng.below(cells - cells / 100)) }
  @lap(:fill)
}

fn Simulation.write(edit self) {
  for _ in 0..190 + @rng.below(21) {
    position = if @rng.below(2) == 0 {
      @busy[@rng.below(@busy.size)]
    } else {
      @rng.below(@array.size)
    }

    @array.set(position, @any_value())
  }

  for _ in 0..1 + @rng.below(4) { @array.push(@any_value()) }
  for _ in 0..1 + @rng.below(4) { @note(@array.pop()?.digest() else 0) }
  @note(@array.commit())
  @lap(:write)
}

fn Simulation.read_scattered(edit self) {
  var sum = 0
  for _ in 0..125 {
    version = @any_version()
    snapshot = @array.at(version)
    sum += snapshot.get(@rng.below(snapshot.size))?.digest() else 0
  }

  @note(sum)
  @lap(:scattered)
}

fn Simulation.read_run(edit self) {
  version = @any_version()
  snapshot = @array.at(version)
  start = @rng.below(snapshot.size - 1000)
  var sum = 0
  for position in start..start + 1000 { sum += snapshot.get(position)?.digest() else 0 }
  @note(sum)
  @lap(:runs)
}

fn Simulation.diff(edit self, distance: Int, phase: Phase) {
  first = 1 + @rng.below(@array.latest - distance)
  positions = @array.diff(first, first + distance)
  @note(positions.size + positions.sum())
  @lap(phase)
}

fn Simulation.copy_out(edit self) {
  version = @any_version()
  @note(@array.at(version).to_list().sum(value => value.digest()))
  @lap(:copies)
}

fn Simulation.view_histories(edit self) {
  for _ in 0..5 {
    for entry in @array.history(@rng.below(@array.size)) {
      @note(entry.value.digest() + entry.since + (entry.until else 0))
    }
  }

  @lap(:histories)
}

fn Simulation.record(edit self, commits: Int) {
  chapter = commits / chapters
  for count in 1..=commits {
    @write()
    @read_scattered()
    @view_histories()
    if count % 8 == 0 { @read_run() }
    if count % 10 == 0 { @diff(1, :near_diffs) }
    if count % chapter == 0 {
      @array.pin(@array.latest)
      @diff(min((2 + @rng.below(5)) * chapter, count), :far_diffs)
      @copy_out()
    }
  }
}

// Carries on writing, with a prune after every tenth commit, as the pins come off oldest first.
fn Simulation.wind_down(edit self, commits: Int) {
  var pins = @array.versions().filter(version => @array.is_pinned(version)).reversed()
  for count in 1..=commits {
    @write()
    if count % (commits / chapters) == 0 and pins.pop() is some(oldest) { @array.unpin(oldest) }
    if count % 10 == 0 { @note(@array.prune()) }
    @lap(:prunes)
  }
}

fn simulate_with<T: Owned + Equal + Copy + Sample>(name: Str, cells: Int, commits: Int) -> Int {
  start = Clock.monotonic()
  var simulation = Simulation<T> {
    array: VersionedArray<T>.new(),
    rng: random.new(1),
    lap_start: start,
  }

  simulation.fill(cells)
  simulation.record(commits)
  simulation.wind_down(commits / 20)

  Console.print("{name}: {simulation.digest}")
  times = Phase.all.map(phase => "{phase.name} {simulation.times[Int(phase)].ms()}")
  Console.print("  took {(Clock.monotonic() - start).ms()} ms: {times.join(", ")}")
  simulation.digest
}

pub fn simulate_ints() -> Int { simulate_with<Int>("Ints", 1_000_000, 20_000) }

pub fn simulate_texts() -> Int { simulate_with<Text>("Texts", 100_000, 2_000) }

fn main() {
  repeats = Env.args().first()?.to_int() else 1
  for _ in 0..repeats {
    _ = simulate_ints()
    _ = simulate_texts()
  }
}
