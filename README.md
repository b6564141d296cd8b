# Swapped Argument Spotter

This program reads Python code, and finds calls whose arguments would fit much better in another
order. If a routine takes a row of plain numbers, passing the bucket angle as the boom angle raises
no error, but the names give it away. For each such call, it prints the better order and the
evidence. It never runs or changes your code.

## Checking a project
Build it with `stet release -o out/swapspot`, which needs Python 3.11 or later and a C compiler.
Keep the folder that's built beside the program, since that has its Python. Then run it like this:

    out/swapspot [--margin POINTS] [--accept FILE] [--list] PATH...

Each PATH is a Python file or a folder. Name the whole project, because a call is checked only if
its function is in one of the files, and an import can be misread if some are left out. You can try
it on the folder `example`, from the top of this repository.

    $ out/swapspot example
    Suspicious calls:

    example/dig.py:5:5: another order is better by 246 points
      written: tip_position(pose.bucket, pose.stick, pose.boom)
      better:  tip_position(pose.boom, pose.stick, pose.bucket)
      reaches: tip_position at example/linkage.py:1
      move pose.bucket from boom_angle to bucket_angle
        +90 its name fits bucket_angle 90%, and boom_angle 0%
        +33 it's bucket_angle in 2 of 2 other calls (as at example/dig.py:4:5), and boom_angle in 0
      move pose.boom from bucket_angle to boom_angle
        +90 its name fits boom_angle 90%, and bucket_angle 0%
        +33 it's boom_angle in 2 of 2 other calls (as at example/dig.py:4:5), and bucket_angle in 0

    Deliberate swaps, where a function calls itself:

    example/linkage.py:4:12: another order is better by 178 points
      written: sweep(end_angle, start_angle)
      better:  sweep(start_angle, end_angle)
      reaches: sweep at example/linkage.py:3
      move end_angle from start_angle to end_angle
        +89 its name fits end_angle 100%, and start_angle 11%
      move start_angle from end_angle to start_angle
        +89 its name fits start_angle 100%, and end_angle 11%

    Checked 4 of 4 calls in 2 files: 1 suspicious, and 1 deliberate swap.

Each finding shows the call as it's written, the better order, the function that the call reaches,
and the points that each argument gains by moving. The greatest gain comes first. A function that
calls itself with its own parameters swapped usually means to, so that is listed apart and isn't
counted as suspicious.

The program exits with 0 if nothing is suspicious, and with 1 if something is. It exits with 2 if a
file couldn't be checked, the accept file can't be used or an option is wrong.

## Accepting reviewed calls
Some flagged calls are right. Once you've reviewed the findings and mended the real swaps, `--list`
prints a line for each call that's left. Suppose that the swap in example/dig.py was meant.

    $ out/swapspot --list example > accepted.txt
    $ cat accepted.txt
    accept example/dig.py in dig: tip_position(boom_angle=pose.bucket, stick_angle=pose.stick, bucket_angle=pose.boom)

Commit that file, with your reasons on lines that start with `#`. Your build can then pass it to
`--accept`, and fails only on other calls.

    $ out/swapspot --accept accepted.txt example | tail -n 1
    Checked 4 of 4 calls in 2 files: 0 suspicious, 1 accepted, and 1 deliberate swap.

When you've reviewed more calls, this adds their lines.

    $ out/swapspot --accept accepted.txt --list example >> accepted.txt

- **Give the paths the same way each time,** from the same folder. A line names its file as the
  report does, without a leading `./`, so `example` and `./example` agree, but an absolute path
  doesn't.
- **A line says what lands where.** It has the file, the functions and classes that hold the call
  (or `<module>`), the function that it reaches, and the value in each named parameter, with `_` for
  one that has no informative name. So you can move a call within its function, wrap it between
  arguments, add its keywords or tune a literal argument. If a named value lands in another
  parameter, or is shown differently, as `pins[1]` for `pins[0]`, the call is reported again.
- **A line leaves out a value's constants,** so `self.rod * 0.8` is `self.rod`, and you can tune
  them. But named values that would then be shown alike are shown whole, as in `force(bore=head,
  head=rod * 0.8, rod=rod * 1.2)`, so that a swap of them changes the line. List such a call again
  when you tune it.
- **An accepted call leaves the report,** and is counted in the summary. It's still evidence about
  other calls. Deliberate swaps stay in their own list.
- **Each line accepts one call.** If more suspicious calls have a line than the file has copies of
  it, none of them is accepted, and each finding ends with a line such as
  `not accepted: the list allows 1 of these 2 calls`.
- **Unused lines are listed before the summary,** and don't change the exit code. They're the lines
  that no checked call has, flagged or not, and any spare copies. The lines for a source that
  couldn't be checked show as unused too, so mend that before you delete them.
- **`--list` prints the lines that the suspicious calls still need,** sorted, and exits as the
  report would. It writes no file. If the accept file's last line has text and no line break, it
  prints a line break first.

## How a call is scored
Each argument scores points in each parameter that the call fills, and the program finds the order
with the highest total. Of equally good orders, it suggests the one that moves the fewest arguments.
- **Its name gives up to 100,** for the words that it shares with the parameter's. A word that only
  one parameter has weighs four times as much as one that two have. Filler words such as `tmp`,
  `temp` and `bar` are ignored, and so are repeats, except between parameters that differ in nothing
  else. There a name whose last part spells one, as `self.oilTemp` does `oil_temp`, fits `oil_bar`
  0%, and `theta_dot_dot` fits `theta_dot` 0%.
- **Case and underscores count only between parameters with just the same words,** such as `D_rod`
  and `d_rod`. A name whose last part is exactly one of them fits the others 0%. `D_ROD` fits both.
- **Other callers give up to 50,** by how many of them pass that name to that parameter. If the name
  fits 100% another parameter that the call fills, they give points only where it fits 100%, so
  copies of a mistake take nothing off that name's move. Their line keeps its true counts, and may
  show `+0`.
- **A value keeps its name through a change of units,** if it's only multiplied by constants, on
  either side, or divided by them. So `bucket_angle * math.pi / 180`, `-(1000 * arm.boom)` and
  `float(row["stick"] / MM)` count as the values inside them do, and their constants move with them.
- **A constant** is a whole or decimal number, a plain or dotted name whose last part is `pi` or has
  a capital and no small letter (`DEG`, `units.MM_PER_M`), or a negative, product or quotient of
  constants. A product of constants alone, such as `30 * DEG`, has no name.
- **A key is part of a name.** A dot or a slash in it separates parts, so `row["arm/boom.angle"]`
  counts as `row.arm.boom.angle`. A part with no words is ignored. Any other punctuation separates
  words, as a space does.
- **An uninformative argument scores nothing anywhere,** though it may be moved to make room. That's
  a literal, a sum, or a name such as `tmp`, `a` or `arg2`.

A call is flagged if the best order scores at least the margin more than the one that's written.
With the default of 60, one well-named argument in the wrong place can be enough. From 150 up, it
takes at least two. Python 3.11's library and its tests have 1,781 files, and take about 20 seconds.
There a margin of 60 flags 198 of 164,000 checked calls, nearly all of them harmless, and a margin
of 150 flags 4. NOTES.md has the finer rules.

## Limits
### Finding the function
- **The advice can be wrong if something redirects the call.** A call is checked against the `def`
  that the code names, even where a decorator, an override, patching or a base class that can't be
  resolved might send it elsewhere. Check that the `reaches:` line names the function that runs.
- **A call may go unchecked, or be checked against the wrong module.** That can happen with a linked
  file or folder, an `__init__.py` that's missing or isn't among the paths, a module that can't be
  parsed, an `__all__` that's added to or annotated, a stray module such as `math.py`, or a copy of
  your code in a build folder. Often only the summary's counts show that something went unchecked.
- **A swap can be missed** in a class's function that has no `self`, whose first argument is
  ignored, or in a named tuple or a `__new__` behind `__init__(self, *args)`.
- **A call to the same method of another object counts as a call to itself.** So in `Arm.tip`, a
  swap in `self.follower.tip(stick, boom)` is listed as deliberate if the follower is an `Arm` too.

### What names can't show
- **Names can't settle every order.** An argument is unsettled if another order that scores just as
  well as the suggestion, other callers' points included, puts it in a different parameter. If a
  suggestion moves one, it may have guessed wrongly, and the wrong call would then pass. So the
  finding ends with a line that lists all the unsettled arguments, named or not, in written order,
  unless they're all written alike. For `def line(x1, y1, x2, y2)`, `line(pivot.y, pivot.x, tip.y,
  tip.x)` is told to become `line(tip.x, pivot.y, pivot.x, tip.y)`, which mixes the points, with:

      check by hand: names don't say where these go: pivot.y, pivot.x, tip.y, tip.x

  Move any other arguments as it says, and place the listed ones yourself. Two uninformative
  arguments, such as `q1` and `q2`, always tie, so a swap of them is never flagged.
- **Skipping a parameter that has a default isn't caught,** because arguments only trade places
  among the parameters that the call fills. For `def tip(boom, stick=0, bucket=0)`,
  `tip(boom, bucket)` passes.
- **A name can fit the wrong parameter,** and get a right call flagged. That happens to
  `fk(theta0, theta1, theta2)` for `def fk(theta1, theta2, theta3)`, to `arc(0.5, rad)` for
  `def arc(radius, angle)`, and to `write(None, frame.data)` for `def write(frame, data)`.
- **Extra words can hide a swap.** For `def tip(boom_angle, bucket_angle)`, `tip(cmd_bucket_rad,
  cmd_boom_rad)` passes at the default margin. `row.get("boom_angle")` has no name at all.
- **Outside ASCII, two letters can count as an abbreviation,** as `уг` does for `угол`. An
  abbreviation needs three letters, but those are counted in UTF-8 bytes.

### Constants
- **Only `*` and `/` by constants keep a name.** So `1 / ratio`, `boom_length * scale`,
  `boom_length // 2` and `boom_angle * DEG + 0.1` have no name.
- **A name in capitals is taken for a constant in any product.** So `BOOM_LENGTH / 1000` and
  `p.X * 2` have no name, though `BOOM_LENGTH` by itself has, and `BOOM_LENGTH * scale` counts as
  `scale`.
- **Constants are never evidence.** A swap of `rod * 0.8` and `rod * 1.2` isn't flagged, though it
  changes the call's accept line if both land in named parameters.

### Copied calls
- **Copies of a mistake can still excuse it,** if one of its names fits no parameter 100%. For
  `def tip(boom_angle, bucket_angle)`, two copies of `tip(bucket_angle, lift)` are flagged, and
  three pass, since they vote for `lift` where it stands. For `def reach(boom_angle, boom_length,
  stick_angle, stick_length)`, one `reach(pose.stick, boom_length, pose.boom, stick_length)` is
  flagged, and two pass.
- **Copies don't vouch for a name that fits another parameter 100%,** even if the call is right. So
  `Popen(cmd, stdout=subprocess.PIPE, stderr=subprocess.STDOUT)` can be flagged, usual as it is.

### Accept lines
- **A line covers only the values that land in a named parameter,** and not those that go to `*args`
  or `**kwargs`. For `def force(bore, head, *rest)`, `force(head, rod * 0.8, rod * 1.2)` keeps its
  line if the last two are swapped.
- **A harmless edit can change a line.** Wrapping inside an argument can, since it's then quoted as
  Python would write it. So does tuning a number that isn't a factor, as in `round(x, 2)`.

### Files and speed
- **An editor's hidden files can fail the run.** Emacs's `.#a.py` and macOS's `._a.py` are found in
  a folder like any other, and can't be checked.
- **`import *` from a large package is slow,** and can take minutes if thousands of files do it with
  hundreds of modules. A single line with many thousands of calls is slow too.

## What's proved
Stet's compiler proves the rules in this section for every input.

The proofs begin with a call that has been parsed, resolved and found to fit its function, and end
with the findings, before they're printed. So they take the reading of your code as given: each
argument's name and whose variable it is, a name's words and which of them say nothing, and which
functions a call is inside. Most of the rules are in src/rules.stet, and those about accepting are
in src/acceptance.stet.
- A suggestion has exactly the call's arguments, each once. They're in the order that was scored,
  and the moves that are listed are just that order's.
- Only arguments that land in a named parameter move. A `*list` and the positions after it, a
  `**dict` and what goes to `*args` or `**kwargs` stay where they are. So does a receiver, such as
  `arm` in `Arm.solve(arm, boom)`. Telling whether a call has one is only tested.
- A call is listed only if the arguments that move gain at least the margin between them.
- An uninformative argument scores nothing in any parameter. Renaming any such arguments to other
  uninformative names, in any calls, changes no finding's order, gain, evidence or list.
- A call is never flagged if each argument has exactly its parameter's name, by itself or as the
  last part of one such as `pose.boom_angle`, whatever other callers do.
- A plain swap, such as `f(stick, boom)` for `def f(boom, stick)`, is always found at a margin of up
  to 200, whatever other callers do. The two names must be informative, and either share no word or
  differ only in filler words, repeats, case or underscores. So this doesn't cover `boom_angle` and
  `bucket_angle`, nor a dotted name such as `self.boom`. Finding those swaps is only tested.
- A variable that has exactly a parameter's informative name fits it 100%, and every other one less.
- Other callers never lower what an argument gains by moving to a parameter that its name fits 100%.
  They can still excuse the call, by their votes for the argument that would have to make room.
- A swap is listed as deliberate, and not as suspicious, if a function calls itself and each
  argument that gains by moving is one of its own parameters. Here `end / 2` and `end[0]` count as
  the parameter `end`, and a call from an inner function counts as the outer one's.
- A swap is never listed as deliberate if the call is from outside the function, or if an argument
  that gains is neither one of its parameters nor a part of one, such as `end.angle`.

The proofs about accepting take as given each call's line, and the lines that were read from the
file.
- A suspicious call is accepted just when the file has exactly its line, at least as often as
  suspicious calls do. So a line accepts at most one call.
- The other suspicious calls keep their findings, unchanged and in the same order.
- The lines for `--list` are those that the file lacks, as often as it lacks them. With them added,
  every suspicious call is accepted. That they read back as they're printed is only tested.

## What's checked on every call
No order scores more than the one that's suggested, and a call that's scored is passed over only if
no order wins by the margin. The solver that finds the order isn't proved, so a proved check tests
each answer, and the program panics if one is wrong. That proof is about one call's table of scores.
It's only tested that the table is the right one, and that a call goes unscored only if its names
all end in its parameters' words.

## What's only tested
The rest is tested on examples and on drawn inputs, which are generated at random. A slow model is a
second, simpler version of a rule, which shares no code with the program.
- **Parsing is tested,** including arguments' names, calls in nests of f-strings, and whose variable
  a name is in nests of inner functions. Drawn keys are compared with the attributes that they
  spell.
- **Scaled calls are compared with the same calls unscaled.** That tests that a name is seen through
  constants, that scaling an argument changes no finding, and that its constants move with it.
- **Python judges which function a call reaches.** test/reached.py draws scopes, imports and class
  trees, and has Python run them. None of their calls may be resolved wrongly, and where no name has
  two meanings, none may be missed, even if names are imported back. Its projects keep to what
  NOTES.md assumes, such as that nothing is patched from outside, and avoid the limits above.
  Variables that are assigned from each other, as in `link = link.parent`, are tested against a slow
  model.
- **Python judges where each argument lands.** test/bound.py draws signatures, members, dataclasses
  and calls, to test which calls fit, which have a receiver, and what a dataclass's parameters are.
- **Names are tested** for how they're split, which are uninformative, and how well each fits. So
  finding any swap but a plain one is only tested.
- **Other callers' votes are compared with a slow model** on drawn calls, and so are the gains.
- **Ties are compared with trying every order** of up to six arguments. That tests that the order
  with the fewest moves wins, and which arguments are unsettled. The `check by hand` line is tested
  on drawn shuffles of named and unnamed arguments, and against the slow model of the votes.
- **Python judges the printed call.** test/shuffled.py shuffles calls in a project of 20,000,
  applies the advice, and has Python run the result. slow/shuffled.sh does that with 40,000, and is
  run by hand. test/quoted.py has Python read back awkward arguments.
- **Accept lines are tested on drawn calls.** A line has to change when a named value lands in
  another parameter or two scaled values trade places, and mustn't when an uninformative argument
  changes. Rewrapping a call, and which constants a line leaves out, are tested on examples.
- **Reading the accept file is tested on examples.** Its unused lines and the order of `--list` are
  compared with a slow model, and test/shuffled.py lists and accepts all of its shuffled calls.
- **The report and the exit codes are tested on whole runs,** in src/main.tests and src/end_to_end/.
  Those also test that a file which can't be read or parsed is named.

At run time, the program may only read the paths that it's given. Python parses their bytes in a
sandbox, and doesn't run them.

To check a change, run `stet prove --thorough`, and then `stet test --thorough --scripts`.
