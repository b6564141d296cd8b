# Notes

## Rules that must always hold
1. A suggestion has exactly the arguments that I wrote, each once.
2. A call is flagged only when another order beats mine by at least the margin that I chose.
3. An argument with an uninformative name is never evidence, in its own call or about another.
   Renaming it changes no finding's order, gain or list.
4. A function that calls itself with a deliberate swap is listed apart, and doesn't fail my build.
5. A call whose arguments all have their parameters' names, as `boom` or as `arm.boom`, is never
   flagged, whatever other callers do.
6. No order fits better than the one that's suggested.
7. A file that I name or that a search finds is never passed over in silence if it can't be read or
   parsed. My code is never run or changed.
8. Other callers never lower what an argument gains by moving to a parameter that its name fits
   100%, however often the mistake is copied.
9. An accept line accepts at most one call, and only one that has exactly that line. If a named
   value now lands in another named parameter, I'm told again.
10. Accepting a call changes no other finding's order, gain or evidence.
11. Once I append what `--list` prints to the accept file, the same run finds nothing suspicious.
12. Multiplying or dividing an argument by a number changes no finding's order or gain, unless that
    argument is itself a constant.
13. A value's constants move with it in a suggestion.
14. If an equally good order would put a moved argument elsewhere, I'm told to check it by hand,
    unless all such arguments are written alike.
15. An argument that has exactly a parameter's informative name fits no other parameter as well.
16. If two named values that are written differently trade places, and both land in named
    parameters, the call's accept line changes. It doesn't cover `*args` or `**kwargs`.

## Other rules
- A folder is searched for .py files, except in hidden folders, site-packages, node_modules and
  links to folders. A folder with none, or a linked file that leads out of it, is an error.
- A file that's reached twice is checked once. Syntax newer than the build's Python is an error.
- Calls are resolved through scopes, aliases, imports, inheritance, `self`, `cls`, `super()`,
  annotations of variables and parameters, dataclasses and named tuples. Return values, lambdas
  and members with `__get__` aren't followed, nor is a chain of over 1,000 aliases or subclasses.
  A named tuple is a `NamedTuple` class, or a `namedtuple(name, fields)` that's assigned to a name.
- A call isn't checked if its name is ever bound to two different things, if a base class outside
  the files might answer it, or if its arguments don't fit the function.
- That counts what `import *` brings, a class's member beside what's assigned to `self`, a global or
  a builtin beside a name that's used in a class's body, and what a subclass may inherit if it binds
  a name only under a condition.
- A binding that leads back to its own name, as `link = link.parent` or a package's import of its own
  class does, changes nothing if it gives what the name's other bindings do. A name that gets no
  value from the files is unknown, and so is a builtin's that's copied to itself, as in `open = open`.
- If an `__init__.py` has `from . import fast` for no submodule among the files, and also binds `fast`
  to a module or an instance, that name is unknown, since there may be a compiled submodule.
- A decorator or a metaclass is taken to keep a function's or a class's parameters, and a method not
  to be overridden. Patching, as in `arm.solve = f` or `cls.solve = f`, isn't seen, nor is `import *`
  from outside the files. A base that can't be resolved is taken to leave alone what its subclass
  defines or assigns to `self`. Such calls are all still checked.
- Python's own decorators and helpers, such as `dataclass`, `field` and `Optional`, are known only by
  those names. A base called `ABC`, `Generic` or `Protocol` is Python's own unless the name is bound
  to something that isn't from `abc`, `typing` or `typing_extensions`.
- An absolute import means the nearest such module in a folder above the importer that isn't a
  package, or else the only top-level module of that name among the files.
- Arguments only trade places among the parameters that the call fills, by position or keyword.
  What goes to `*args` or `**kwargs`, and positions after a `*list`, stay where they are.
- A name is seen through attributes, subscripts, a minus sign, calls with no arguments, and
  conversions such as `float` and `np.radians`. A value's method, as in `boom.round(2)`, isn't one,
  but anything that's imported is taken for a module there.
- It's also seen through multiplying or dividing by constants, anywhere among those, so
  `(angles * DEG)[0]` counts as `angles[0]`, and `(pose * 2).boom` as `pose.boom`.
- A key's punctuation is whatever Unicode calls punctuation, a symbol or white space, such as `\`,
  `+`, `°` and a tab. A part that's only a filler word isn't ignored, so `row["boom.value"]` counts
  as `row.boom.value`.
- A constant is known by its spelling alone, in any alphabet, so `folder / NAME` counts as `folder`.
  `1e-3` and `0x10` are constants. `True`, `2j`, `+2`, `float(2)` and `SCALES[0]` aren't.
- An argument that spans lines or has a character that can't be printed is shown on one line, as
  Python would write it. If Python can't, it's shown with � for each control character.
- Python also writes each argument in an f-string that has a string of several lines in its braces,
  and such a call is listed at the place of that f-string. If it can't, the file is an error.
- A name is uninformative if it's made only of numbers, single letters and filler words such as
  `tmp`, `val`, `arg`, `temp` or `bar`. `x`, `y` and `z` do count, since they're axes in linkage
  code, and so do letters such as `θ`. A letter in a longer name counts, so `f(b.copy(), a.copy())`
  is flagged for `f(a, b)`.
- An uninformative argument may move to make room. `solve(bucket_angle, 0.5)` is flagged on the
  evidence of `bucket_angle` alone.
- The order of a name's words counts only between parameters that differ in nothing else. Then
  `cab_to_world` doesn't fit `world_to_cab` at all. Other callers' votes always keep the two apart.
- Where parameters differ only in filler words or repeats, or in where those stand, other callers'
  votes for that function keep those of a name whose last part spells one of them. Any other name
  loses its own, so for `lift(link, link_bar)`, `link_tmp` fits both and is voted on as `link`.
- Where parameters have just the same words, a name whose last part is exactly one of them is voted
  on apart from every other. So for `area(D_rod, d_rod)`, `D_ROD` shares no votes with either.
- A word of three bytes or more matches a longer one that it begins, as `len` does `length`, if
  only one of the parameters' words could be meant.
- Other callers aren't consulted about a name that fits 100% where it stands. A function's calls to
  itself, and a name that's passed twice in one call, set no example.
- A swap is deliberate when a function calls itself and the names that would move are all its own
  parameters, as in `hanoi(n - 1, source, spare, target)`. A part of one, such as `left.next`,
  counts if it would move to that parameter, and a name that only makes room isn't asked about. Any
  other swap in such a call is suspicious.
- A call from a lambda or a function that's defined inside the called one, at any depth, counts as
  that function calling itself. Only the called function's own parameters excuse a swap there, and
  not an inner variable of the same name, even one such as `end=end` that copies it.
- Of equally good orders, the one that moves the fewest arguments is suggested. Findings are listed
  with the greatest gain first.
- A call in a decorator, a default, an annotation or a list of bases isn't in that definition's body,
  so its accept line names only the definitions around that one.
- The constants that an accept line leaves out are those that a name is seen through, with their
  signs. So `-float(rod * 0.8)` is `-float(rod)`, `-2 * rod` is `rod`, and `pins[2 * i]` stays.
- If the accept file's last line has text and no line break, `--list` prints one before its lines.
- An accept line has � for each control character, as the report does, and is matched in that form.
  Only one leading `./` is dropped from its file's name.
- The accept file is UTF-8, with or without a byte-order mark, and any other is an error. Its lines
  end in LF or CR LF, and any Unicode white space at their ends is ignored. Only its first bad line
  is named, and no source is checked then.
