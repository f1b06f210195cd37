// Keeps the last of the memory for removals. As it fills, it passes these points in turn:
// 1. Only the working room is left below 70% of the limit. Memory is now short, and whatever only
//    adds data is refused or waits.
// 2. The leeway, which is the first eighth of the working room, is used up. A list edit that mostly
//    adds is now refused, even if it removes someone.
// 3. At 70%, nothing more can be promised to an import's removals.
// 4. At 75%, the store's own reserve begins. Any small write by staff may use that up, and within
//    it a large collection is stopped, which is why data is refused sooner.
import error
import runtime
import tasks
import server/config
import ./state { State, database }

// A change can't measure the memory, so this is done just before it.
pub type Room = enough | short

pub fn measure() -> Room {
  if has_room(working_room()) { :enough } else { :short }
}

// What's left for the list edits that remove a little and add more, while memory is short.
pub type Leeway = some_left | used_up

pub fn measure_leeway() -> Leeway {
  if has_room(working_room() * 7 / 8) { :some_left } else { :used_up }
}

fn has_room(bytes: Int) -> Bool {
  config.has_memory_for_growth(bytes + promised(database.state()))
}

// The bytes that imports' removals may still need. Nothing else may grow into those.
pub fn promised(state: State) -> Size { state.imports.sum_by(it => it.promised, "") }

// This is where `config.has_memory_for_growth` stops. Only a few percent beyond it, a request can
// be killed partway through.
const growth_limit_percent = 70

// The most that may be promised. That takes in the working room, and the store's own reserve is
// then left for other removals.
pub fn measure_promisable() -> Int {
  limit = runtime.read(:memory_limit) else return Int.max_value()
  in_use = runtime.read(:memory_long_lived) else panic("it's known if the limit is")
  limit / 100 * growth_limit_percent - in_use
}

// What the largest removal or collection needs while it runs, or what a small server can spare.
fn working_room() -> Int { min(64 << 20, (runtime.read(:memory_limit) else 0) / 4) }

// Call this inside the change, so that a repeated request still gets its first reply.
pub fn Room.check(self) {
  if self is :short { fail no_room() }
}

pub fn no_room() -> error.Error {
  error.new(507, "What's left of the memory is kept for removals.", code: "memory")
}

// How many updates a request may show or delete. On a full server a request only gets about two
// megabytes, and an update takes far more of that than a stand-in does. With enough memory, only
// recalled additions can reach this, since they take none of a reply's space.
pub fn Room.most_updates(self) -> Size {
  if self is :short { 500 } else { 50_000 }
}

// A background step can't measure the memory, so the steps start again whenever it runs short or
// comes back.
pub fn run_steps(steps: fn(Room)) {
  while not tasks.is_canceled() {
    room = measure()
    _ = tasks.race(() => steps(room), () => wait_for_change(room))
  }
}

// More than filling loans and imports can take in a second.
const second_of_filling = 256 << 20

// Returns when the room is no longer as it was, or the task is canceled.
fn wait_for_change(was: Room) {
  while measure() == was {
    is_close = was is :enough and not has_room(working_room() + second_of_filling)
    if tasks.sleep(if is_close { 10ms } else { 1s }) is not :woke { return }
  }
}
