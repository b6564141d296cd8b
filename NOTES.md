# Notes

## Open questions about the spec
- **When is a swap deliberate?** Intent can't be read from code. Here it's when a function calls
  itself and the names that would move are all its own parameters, as in `hanoi(n - 1, source,
  spare, target)`. Any other swap in a call to itself is as suspicious as it would be elsewhere.
- **Which names are uninformative?** Those made only of numbers, single letters and filler words
  such as `tmp`, `val` or `arg`. `x`, `y` and `z` do count, since they're axes in linkage code.
- **May an uninformative argument be moved?** Here it may, to make room. `solve(bucket_angle, 0.5)`
  is flagged on the evidence of `bucket_angle` alone.

## Rules that must always hold
1. A suggestion has exactly the arguments that I wrote, each once.
2. A call is flagged only when another order beats mine by at least the margin that I chose.
3. An argument with an uninformative name is never evidence, in its own call or about another.
4. A function that calls itself with a deliberate swap is listed apart, and doesn't fail my build.
5. A call whose arguments all have their parameters' names is never flagged, whatever other callers
   do.
6. No order fits better than the one that's suggested.
7. A file that couldn't be checked is never passed over in silence, and my code is never run or
   changed.
