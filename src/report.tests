import ./helpers { sources_of }

fn report_on(code: Str) -> Text {
  sources = sources_of([("a.py", code)])
  text(analysis.analyze(sources, 60), sources)
}

test "suspicious calls are listed with their evidence, the clearest first" {
  code = """
    def solve(boom_angle, bucket_angle, *rest, **more): pass
    solve(bucket_angle, 0.5, *extra, **options)
    solve(boom_angle, bucket_angle)
    tip = solve(arm.bucket.angle, bucket_angle=boom)
    print(tip)
    """
  expect report_on(code) == """
    Suspicious calls:

    a.py:4:7: another order is better by 169 points
      written: solve(arm.bucket.angle, bucket_angle=boom)
      better:  solve(boom, bucket_angle=arm.bucket.angle)
      reaches: solve at a.py:1
      move arm.bucket.angle from boom_angle to bucket_angle
        +89 its name fits bucket_angle 100%, and boom_angle 11%
      move boom from bucket_angle to boom_angle
        +80 its name fits boom_angle 80%, and bucket_angle 0%

    a.py:2:1: another order is better by 114 points
      written: solve(bucket_angle, 0.5, *extra, **options)
      better:  solve(0.5, bucket_angle, *extra, **options)
      reaches: solve at a.py:1
      move bucket_angle from boom_angle to bucket_angle
        +89 its name fits bucket_angle 100%, and boom_angle 11%
        +25 it's bucket_angle in 1 of 1 other call (as at a.py:3:1), and boom_angle in 0
      move 0.5 from bucket_angle to boom_angle
        it has no informative name, and only makes room

    Checked 3 of 4 calls in 1 file: 2 suspicious.

    """
}

test "a call that doesn't fit its function isn't checked" {
  expect report_on("def f(boom, bucket): pass\nf(bucket, boom, 1)")
    == "Checked 0 of 1 call in 1 file: 0 suspicious.\n"
}

test "control characters in the code don't reach the terminal" {
  escape = Char(u8(27))
  report = report_on("def f(boom, bucket): pass\nf(bucket, '{escape}[2J')")
  expect report.contains("[2J") and not report.contains("{escape}")
}

test "a tab in an argument is still a tab in the suggestion" {
  report = report_on("def f(boom, bucket): pass\nf(bucket, g(1,\t'a\tb'))")
  expect report.contains(`better:  f(g(1, 'a\tb'), bucket)`)
}
