# Notes

## Rules that must always hold
1. A suggestion has exactly the arguments that I wrote, each once and with its own constants.
2. A call is flagged only when another order beats mine by at least the margin that I chose.
3. No order fits better than the one that's suggested. If an equally good one would put a moved
   argument elsewhere, I'm told to check it by hand, unless all such arguments are written alike.
4. An argument with an uninformative name is never evidence, in its own call or about another.
   Renaming it changes no finding's order, gain or list.
5. An argument that has exactly a parameter's informative name fits no other parameter as well.
6. A call whose arguments all have their parameters' names, as `boom` or as `arm.boom`, is never
   flagged, whatever other callers do.
7. Other callers never lower what an argument gains by moving to a parameter that its name fits
   100%, however often the mistake is copied.
8. Multiplying or dividing an argument by a number changes no finding's order or gain, unless that
   argument is itself a constant.
9. A function that calls itself with a deliberate swap is listed apart, and doesn't fail my build.
10. An accept line accepts at most one call, and only one that has exactly that line. It covers only
    the values that land in a named parameter, and not those that go to `*args` or `**kwargs`. If a
    named value among them lands in another parameter, even by trading places with one that differs
    only in its constants, the line changes and I'm told again.
11. Accepting a call changes no other finding's order, gain or evidence.
12. Once I append what `--list` prints to the accept file, the same run finds nothing suspicious.
13. A file that I name or that a search finds is never passed over in silence if it can't be read or
    parsed. My code is never run or changed.

## Other rules
### Files
- A folder is searched for .py files, except in hidden folders, site-packages, node_modules and
  links to folders. A folder with none, or a linked file that leads out of it, is an error.
- A file that's reached twice is checked once. Syntax newer than the build's Python is an error.

### Which function a call reaches
- Calls are resolved through scopes, aliases, imports, inheritance, `self`, `cls`, `super()`,
  annotations of variables and parameters, dataclasses and named tuples. Return values, lambdas
  and members with `__get__` aren't followed, nor is a chain of over 1,000 aliases or subclasses.
  A named tuple is a `NamedTuple` class, or a `namedtuple(name, fields)` that's assigned to a name.
- A call isn't checked if a base class outside the files might answer it, if its arguments don't fit
  the function, or if its name is ever bound to two different things. That counts what `import *`
  brings, a class's member beside what's assigned to `self`, a global or a builtin beside a name
  that's used in a class's body, and what a subclass may inherit if it binds a name only under a
  condition.
- A binding that leads back to its own name, as `link = link.parent` or a package's import of its own
  class does, changes nothing if it gives what the name's other bindings do. A name that gets no
  value from the files is unknown, and so is a builtin's that's copied to itself, as in `open = open`.
- An absolute import means the nearest such module in a folder above the importer that isn't a
  package, or else the only top-level module of that name among the files.
- If an `__init__.py` has `from . import fast` for no submodule among the files, and also binds `fast`
  to a module or an instance, that name is unknown, since there may be a compiled submodule.
- A decorator or a metaclass is taken to keep a function's or a class's parameters, and a method not
  to be overridden. Patching, as in `arm.solve = f` or `cls.solve = f`, isn't seen, nor is `import *`
  from outside the files. A base that can't be resolved is taken to leave alone what its subclass
  defines or assigns to `self`.
- Python's own decorators and helpers, such as `dataclass`, `field` and `Optional`, are known only by
  those names. A base called `ABC`, `Generic` or `Protocol` is Python's own unless the name is bound
  to something that isn't from `abc`, `typing` or `typing_extensions`.

### An argument's name
- A name is seen through attributes, subscripts, a minus sign, calls with no arguments, and
  conversions such as `float` and `np.radians`. A value's method, as in `boom.round(2)`, isn't one,
  but anything that's imported is taken for a module there.
- Constants may stand anywhere among those, so `(angles * DEG)[0]` counts as `angles[0]`. Just those
  constants are left out of an accept line, with their signs, so `-float(rod * 0.8)` is
  `-float(rod)`, `-2 * rod` is `rod`, and `pins[2 * i]` stays. A constant is known by its spelling
  alone, in any alphabet, so `folder / NAME` counts as `folder`. `1e-3` and `0x10` are constants, and
  `True`, `2j`, `+2`, `float(2)` and `SCALES[0]` aren't.
- A key's punctuation is whatever Unicode calls punctuation, a symbol or white space, such as `\`,
  `+`, `°` and a tab. A part that's only a filler word isn't ignored, so `row["boom.value"]` counts
  as `row.boom.value`.
- A name is uninformative if it's made only of numbers, single letters and filler words. `x`, `y` and
  `z` do count, since they're axes in linkage code, and so do letters such as `θ`. A letter in a
  longer name counts, so `f(b.copy(), a.copy())` is flagged for `f(a, b)`.

### Fits and votes
- A word of three bytes or more matches a longer one that it begins, as `len` does `length`, if only
  one of the parameters' words could be meant.
- The order of a name's words counts only between parameters that differ in nothing else. Then
  `cab_to_world` doesn't fit `world_to_cab` at all. Other callers' votes always keep the two apart.
- Votes ignore a name's filler words, repeats and style, unless its last part spells a parameter that
  only those tell from another. So for `lift(link, link_bar)`, `link_bar` is voted on apart, and
  `link_tmp` fits both and is voted on as `link`. Where only style tells them apart, the spelling has
  to be exact, so for `area(D_rod, d_rod)`, `D_ROD` shares no votes with either.
- Other callers aren't consulted about a name that fits 100% where it stands. A function's calls to
  itself, and a name that's passed twice in one call, set no example.

### Deliberate swaps
- A swap is deliberate just when a function calls itself, and each argument that gains by moving is
  one of its own parameters, or a part of the one that it would move to, such as `left.next`. The
  call may be in a lambda or an inner function, at any depth. But an inner variable of the same name
  excuses nothing, even one such as `end=end` that copies the parameter.

### What's printed
- An argument that spans lines or has a character that can't be printed is shown on one line, as
  Python would write it. If Python can't, it's shown with � for each control character.
- Python also writes each argument in an f-string that has a string of several lines in its braces,
  and such a call is listed at the place of that f-string. If it can't, the file is an error.

### Accepting
- A call in a decorator, a default, an annotation or a list of bases isn't in that definition's body,
  so its accept line names only the definitions around that one.
- An accept line has � for each control character, as the report does, and is matched in that form.
  Only one leading `./` is dropped from its file's name.
- The accept file is UTF-8, with or without a byte-order mark, and any other is an error. Its lines
  end in LF or CR LF, and any Unicode white space at their ends is ignored. Only its first bad line
  is named, and no source is checked then.
