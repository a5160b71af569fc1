// Runs generated histories beside the model, and audits the page tables as they go.

import cowspace { Fault, Memory, PageInfo, Rights, Sharing, Space }
import random
import ./choices { any_of, any_rights, any_sharing, total_weight, weighted }
import ./helpers { fault_of, read_write }
import ./model { Model }

// Generated steps use only these pages, so that they often meet. They're on both sides of a
// boundary of each level, and at both ends of the space.
const landmarks = [
  0,
  1,
  2,
  511,
  512,
  513,
  1024,
  (1 << 18) - 1,
  1 << 18,
  2 << 18,
  (1 << 27) - 1,
  1 << 27,
  (1 << 27) + 1,
  2 << 27,
  (1 << 36) - 1,
  1 << 36,
]

type Landmark = Int where 0 <= it < 16

fn address_of(landmark: Landmark) -> Int { landmarks[landmark] * 4096 }

fn bounds(a: Landmark, b: Landmark) -> (Int, Int) { (address_of(min(a, b)), address_of(max(a, b))) }

// An access starts this many bytes before a landmark, so some cross it.
type Lead = Int where 0 <= it <= 8

type Action =
  | create
  | fork
  | destroy
  | map(Landmark, Landmark, Sharing, Rights)
  | protect(Landmark, Landmark, Rights)
  | unmap(Landmark, Landmark)
  | discard(Landmark, Landmark)
  | write(Landmark, Lead, u64)

data Step { pick: u8, action: Action }

// The two edges of a range pass through seven tables at most, and each may be made and then copied.
const enough_frames = 14

// They pass through seven tables of rights too.
const enough_with_rights = enough_frames + 7

// The package and the model side by side. `live` has the spaces in the model's order.
type Trial {
  max_spare: Size,
  memory: Memory = Memory.new(),
  model: Model = Model.new(),
  live: List<Space> = [],
}

fn Trial.act(edit self, step: Step) {
  if @live.is_empty() { return @create() }
  who = Int(step.pick) % @live.size
  space = @live[who]
  match step.action {
    :create => @create()
    :fork => {
      @live.push(@memory.fork(space))
      @model.fork(who)
    }
    :destroy => {
      @memory.destroy(@live.remove(who))
      @model.destroy(who)
    }
    :map(a, b, sharing, rights) => {
      (start, end) = bounds(a, b)
      @compare(
        (edit memory) => memory.map(space, start, end - start, sharing, rights),
        (edit model) => model.map(who, start, end, sharing == :shared, rights),
      )
    }
    :protect(a, b, rights) => {
      (start, end) = bounds(a, b)
      @compare(
        (edit memory) => memory.protect(space, start, end - start, rights),
        (edit model) => model.protect(who, start, end, rights),
      )
    }
    :unmap(a, b) => {
      (start, end) = bounds(a, b)
      @compare(
        (edit memory) => memory.unmap(space, start, end - start),
        (edit model) => model.unmap(who, start, end),
      )
    }
    :discard(a, b) => {
      (start, end) = bounds(a, b)
      @compare(
        (edit memory) => memory.discard(space, start, end - start),
        (edit model) => model.discard(who, start, end),
      )
    }
    :write(landmark, lead, value) => {
      address = address_of(landmark) - lead
      @compare(
        (edit memory) => if value % 2 == 0 {
          memory.write(space, address, value.le_bytes())
        } else {
          memory.store64(space, address, value)
        },
        (edit model) => model.write(who, address, value.le_bytes()),
      )
    }
  }
}

fn Trial.create(edit self) {
  @live.push(@memory.create())
  @model.create()
}

// Makes a call with no frame to spare, and then with one more each time that it's refused. That
// shows whether it asks for just the frames that it adds. After max_spare, the step is given up.
fn Trial.compare(edit self, real: fn(edit Memory) fails Fault, plain: fn(edit Model) fails Fault) {
  before = @memory.frames_in_use()
  for limit in before..=before + @max_spare {
    cowspace.set_max_frames(edit @memory, limit)
    fault = fault_of(() => real(edit @memory))
    if fault is not none { expect @memory.frames_in_use() == before }
    if fault == :out_of_frames { continue }

    expect fault == fault_of(() => plain(edit @model))
    expect limit == max(before, @memory.frames_in_use())
    return
  }

  expect @max_spare < enough_frames
}

fn Trial.check_counts(self) {
  expect cowspace.pages_in_use(@memory) == @model.pages_in_use()
  for who, space in @live {
    expect @memory.copied(space).pages == @model.pages_copied(who)
  }
}

fn Trial.check_contents(edit self) {
  for who, space in @live {
    for landmark in 0..landmarks.size {
      for lead in [0, 3, 8] {
        address = address_of(landmark) - lead
        var real = List.filled(8, u8(0xff)), plain = List.filled(8, u8(0xff))
        fault = fault_of(() => @memory.read(space, address, edit real))
        expect fault == fault_of(() => { plain = @model.read(who, address, 8) })
        expect real == plain
        expect fault == fault_of(() => real.store_le64(0, @memory.load64(space, address)))
        expect real == plain
        expect fault_of(() => @memory.fetch(space, address, edit real))
          == fault_of(() => { plain = @model.read(who, address, 8, is_fetch: true) })
        expect real == plain

        var seen: PageInfo? = none, wanted: PageInfo? = none
        expect fault_of(() => { seen = @memory.query(space, address) })
          == fault_of(() => { wanted = @model.query(who, address) })
        expect seen == wanted
      }
    }
  }

  cowspace.expect_exact_tables(@memory, @live)
}

fn run_trial(steps: [Step], max_spare: Size = enough_frames) {
  var trial = Trial { max_spare }
  for batch in steps.chunks(10) {
    for step in batch {
      trial.act(step)
      trial.check_counts()
    }

    trial.check_contents()
  }

  for space in trial.live { trial.memory.destroy(space) }
  expect trial.memory.frames_in_use() == 0 and cowspace.cells_in_use(trial.memory) == 0
}

test "it agrees with a model that copies everything" (steps: List<Step>) {
  run_trial(steps, enough_with_rights)
}

type Call = fork | destroy | map | unmap | unmap_to_next_landmark | write | protect | discard

// Generated lists are short, and seldom write to a page that a relative has. These are long, stay
// among five landmarks, and have more writes than anything else.
fn busy_steps(seed: u64, names_rights: Bool = false, discards: Bool = false) -> List<Step> {
  calls: List<(Call, Int)> = [
    (:fork, 2),
    (:destroy, 1),
    (:map, 4),
    (:unmap, 1),
    (:unmap_to_next_landmark, 1),
    (:write, 7),
    (:protect, if names_rights { 6 } else { 0 }),
    (:discard, if discards { 6 } else { 0 }),
  ]

  var rng = random.new(seed), edges = List<Landmark>(), steps = List<Step>()
  places = List.filled_by(5, _ => rng.below(landmarks.size))
  for _ in 0..5 * total_weight(calls) {
    (a, b) = (any_of(edit rng, places), any_of(edit rng, places))

    // A change of rights or a discard is refused at any gap, so it goes by earlier steps' edges.
    (first, second) = (rng.choice(edges) else a, rng.choice(edges) else b)
    rights = if names_rights { any_rights(edit rng) } else { read_write }
    action: Action = match weighted(edit rng, calls) {
      :fork => :fork
      :destroy => :destroy
      :map => :map(a, b, any_sharing(edit rng), rights)
      :unmap => :unmap(a, b)
      :unmap_to_next_landmark => :unmap(a, (a + 1) % landmarks.size)
      :write => :write(a, rng.below(9), u64(rng.below(1 << 62)))
      :protect => :protect(first, second, rights)
      :discard => :discard(first, second)
    }

    // Those are at the ends and the middle of each map, and just past some writes.
    if action is :map(_, _, _, _) { edges.extend([a, b, (a + b) / 2]) }
    if action is :write(_, _, _) and rng.below(4) == 0 {
      edges.push(min(a + 1, landmarks.size - 1))
    }

    steps.push(Step { pick: u8(rng.below(256)), action })
  }

  steps
}

test "a busy family agrees with the model" (seed: u64) { run_trial(busy_steps(seed)) }

test "a family that's short of frames agrees with a model that skips the refused calls" (
  seed: u64,
) {
  run_trial(busy_steps(seed), max_spare: 4)
}

test "a family that varies its rights agrees with the model" (seed: u64, is_short: Bool) {
  run_trial(busy_steps(seed, names_rights: true), if is_short { 6 } else { enough_with_rights })
}

test "a family that discards pages agrees with the model" (
  seed: u64,
  names_rights: Bool,
  is_short: Bool,
) {
  steps = busy_steps(seed, names_rights, discards: true)
  run_trial(steps, if is_short { 3 } else { enough_with_rights })
}
