// Works out what each name means, even if that depends on itself, as in `link = link.parent`.
//
// Names that depend on each other form a ring. They all start as pending, and the first of them to
// be reached has them worked out again until none changes. That ends, because a guess only goes
// from pending to a target, and from there to none.
part of resolver

// A name's source, scope and text.
type NameKey = (Size, Size, Text)

type Meanings {
  settled: Map<NameKey, Target?> = Map(),
  guesses: Map<NameKey, Target?> = Map(),
  change_count: Int = 0,  // How often any guess has changed.

  // The names that are being worked out or that depend on one, in the order they were reached.
  open: List<NameKey> = [],
  places: Map<NameKey, Size> = Map(),  // Where each is in `open`.
  first_used: Size? = none,            // The first of them whose guess the work in hand has used.
}

fn Resolver.look_up(edit self, source: Size, scope: Size, name: Str) -> Target? {
  max_depth max_chain

  key = (source, scope, copy name)
  if @meanings.settled.get(key) is some(known) { return known }
  if @meanings.places.get(key) is some(place) {
    @meanings.note_use(place)
    return @meanings.guess(key)
  }

  outer_use = @meanings.first_used.take()
  place = @meanings.open.size
  loop {
    change_count = @meanings.change_count
    @meanings.begin(key)
    target = if scope == 0 { @own_global(key) } else { @bound_in(source, scope, name) }
    @meanings.widen(key, target)

    used = @meanings.first_used.take() else break
    if used < place {  // Its ring began with an earlier name, which will settle it.
      @meanings.first_used = outer_use
      @meanings.note_use(used)
      return @meanings.guess(key)
    }

    if @meanings.change_count == change_count { @meanings.give_up_pending(place) }
    if @meanings.change_count == change_count { break }
    _ = @meanings.close(place)
  }

  @meanings.first_used = outer_use
  meaning = @meanings.guess(key)
  for each in @meanings.close(place) { @meanings.settle(each, @meanings.guess(each)) }
  meaning
}

// Until a package has bound a submodule's name, its own `from . import links` finds the submodule.
fn Resolver.own_global(edit self, key: NameKey) -> Target? {
  (source, _, name) = key
  submodule = @own_submodule(source, name) else return @global(source, name)
  @meanings.settled[key] = :module(submodule)
  target = @global(source, name)
  _ = @meanings.settled.swap_remove(key)
  target
}

// Returns none where `resolve` would use a guess, so that the answer can be kept.
fn Resolver.resolve_for_good(edit self, source: Size, reference: Reference) -> Target? {
  outer_use = @meanings.first_used.take()
  target = @resolve(source, reference)
  is_guess = @meanings.first_used is not none
  if outer_use is some(place) { @meanings.note_use(place) }
  if is_guess { none } else { target }
}

fn Meanings.guess(self, key: NameKey) -> Target? { @guesses.get(key) else some(Target.pending) }

fn Meanings.note_use(edit self, place: Size) { @first_used = min(place, @first_used else place) }

fn Meanings.begin(edit self, key: NameKey) {
  @places[key] = @open.size
  @open.push(key)
}

// Adds to what a name may mean.
fn Meanings.widen(edit self, key: NameKey, target: Target?) {
  before = @guess(key)
  after = if before is some(first) and target is some(second) {
    agreed(first, second)
  } else {
    none
  }

  if after != before { @change_count += 1 }
  @guesses[key] = after
}

// If nothing in the sources gives a name a value, then any that it has is from somewhere else.
fn Meanings.give_up_pending(edit self, first: Size) {
  for key in copy @open[first..] {
    if @guess(key) is some(:pending) { @widen(key, none) }
  }
}

// Returns the open names from a place on, which are no longer open but keep their guesses.
fn Meanings.close(edit self, first: Size) -> List<NameKey> {
  keys = @open.split_off(first)
  for key in keys { _ = @places.swap_remove(key) }
  keys
}

fn Meanings.settle(edit self, key: NameKey, take meaning: Target?) {
  _ = @guesses.swap_remove(key)
  @settled[key] = meaning
}

// Leaves the open names unresolved, after their work was cut short.
fn Meanings.abandon(edit self) {
  for key in @close(0) { @settle(key, none) }
  @first_used = none
}
