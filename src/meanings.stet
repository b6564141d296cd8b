// Works out what each name means, even if that depends on itself, as in `link = link.parent`.
//
// Names that depend on each other form a ring. They all start as pending, and the first of them to
// be reached has them worked out again until none changes. That ends, because a guess only goes
// from pending to a target, and from there to none.
part of resolver

// A name's source, scope and text.
type NameKey = (Size, Size, Text)

type Meanings {
  settled: Map<NameKey, Target?> = Map(),
  guesses: Map<NameKey, Target?> = Map(),
  change_count: Int = 0,  // How often any guess has changed.

  // The names that are being worked out or that depend on one, in the order they were reached.
  open: List<NameKey> = [],
  places: Map<NameKey, Size> = Map(),  // Where each is in `open`.

  // For each piece of work in hand, innermost last, the first open name whose guess it has used.
  watches: List<Size?> = [],

  // For each package's global that's being worked out, the submodule of the same name, if any.
  stand_ins: Map<NameKey, Text> = Map(),
}

fn Resolver.look_up(edit self, source: Size, scope: Size, name: Str) -> Target? {
  max_depth max_chain

  key = (source, scope, copy name)
  if @meanings.settled.get(key) is some(known) { return known }
  if @meanings.places.get(key) is some(place) { return @meanings.answer_for_open(key, place) }

  place = @meanings.open.size
  loop {
    change_count = @meanings.change_count
    first_used = @improve_guess(key) else break  // It used no guess, so it's in no ring.
    if first_used < place {  // Its ring began with an earlier name, which will settle it.
      @meanings.note_use(first_used)
      return @meanings.guess(key)
    }

    // Once a round changes nothing, a name that's still pending gets no value from the sources. So
    // any that it has is from somewhere else, and another round passes that on.
    if @meanings.change_count == change_count {
      pending = @meanings.pending_from(place)
      if pending.is_empty() { break }
      for each in pending { @meanings.widen(each, none) }
    }

    _ = @meanings.close(place)
  }

  meaning = @meanings.guess(key)
  for each in @meanings.close(place) { @meanings.settle(each, @meanings.guess(each)) }
  meaning
}

// Opens a name, and works it out once. Returns the first open name whose guess that used.
fn Resolver.improve_guess(edit self, key: NameKey) -> Size? {
  (source, scope, name) = key
  @meanings.begin(key)
  @meanings.start_watch()
  target = if scope == 0 { @global_with_stand_in(key) } else { @bound_in(source, scope, name) }
  @meanings.widen(key, target)
  @meanings.end_watch()
}

// Until a package has bound a submodule's name, its own `from . import links` finds the submodule.
// So that stands in for the name, while the name's bindings are followed.
fn Resolver.global_with_stand_in(edit self, key: NameKey) -> Target? {
  (source, _, name) = key
  submodule = @own_submodule(source, name) else return @global(source, name)
  @meanings.stand_ins[key] = submodule
  target = @global(source, name)
  _ = @meanings.stand_ins.swap_remove(key)
  target
}

// Returns none where `resolve` would use a guess, so that the answer can be kept.
fn Resolver.resolve_for_good(edit self, source: Size, reference: Reference) -> Target? {
  @meanings.start_watch()
  target = @resolve(source, reference)
  first_used = @meanings.end_watch() else return target
  @meanings.note_use(first_used)
  none
}

// A stand-in won't change, so unlike a guess it doesn't put its user in a ring.
fn Meanings.answer_for_open(edit self, key: NameKey, place: Size) -> Target? {
  if @stand_ins.get(key) is some(submodule) { return :module(submodule) }
  @note_use(place)
  @guess(key)
}

fn Meanings.start_watch(edit self) { @watches.push(none) }

// The work around this piece learns of its use only if the caller passes that on to `note_use`.
fn Meanings.end_watch(edit self) -> Size? { @watches.pop() else panic("a watch was started") }

fn Meanings.note_use(edit self, place: Size) {
  edit first_used = @watches.last() else panic("a name is open only while some work is in hand")
  first_used = min(place, first_used else place)
}

fn Meanings.guess(self, key: NameKey) -> Target? { @guesses.get(key) else some(Target.pending) }

fn Meanings.begin(edit self, key: NameKey) {
  @places[key] = @open.size
  @open.push(key)
}

// Adds to what a name may mean.
fn Meanings.widen(edit self, key: NameKey, target: Target?) {
  before = @guess(key)
  after = if before is some(first) and target is some(second) {
    agreed(first, second)
  } else {
    none
  }

  if after != before { @change_count += 1 }
  @guesses[key] = after
}

fn Meanings.pending_from(self, first: Size) -> List<NameKey> {
  @open[first..].filter(key => @guess(key) is some(:pending))
}

// Returns the open names from a place on, which are no longer open but keep their guesses.
fn Meanings.close(edit self, first: Size) -> List<NameKey> {
  keys = @open.split_off(first)
  for key in keys { _ = @places.swap_remove(key) }
  keys
}

fn Meanings.settle(edit self, key: NameKey, take meaning: Target?) {
  _ = @guesses.swap_remove(key)
  @settled[key] = meaning
}

// Leaves the open names unresolved, after their work was cut short.
fn Meanings.abandon(edit self) {
  for key in @close(0) { @settle(key, none) }
  @watches.clear()
  @stand_ins.clear()
}
