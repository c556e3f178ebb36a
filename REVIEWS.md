# Reviews

## 2027-01-06: independent review

### Bugs, worst first
All four are fixed, and the commits tell how.

1. **`pack - -o words.txt < words.txt` replaced the list** with the packed file, and exited with 0.
   It should refuse, as it does when the list is named.
2. **Packing took quadratic time when many endings were nearly alike.** The last list in
   test/packed_files.py has half a million pronounceable words, which the spec wants packed in
   seconds. It took 29 s, against 0.05 s for invented words. Six million random words of five
   letters took 7 s.
3. **A full disk gave exit code 101,** which is also a crash's, from `invent` and from a `match`
   that prints more than 64 MB. README.md gives 2.
4. **`echo 'C?T' | crossfill match words.xwd` labeled its answer `c?t`.** It should be `C?T`, as it
   is when the pattern is an argument.

### For the owner to decide
I tried each of these, and left it as it is. The first four are among NOTES.md's open questions.

- `cat words.txt | crossfill pack - -o words.txt` still loses the list, and a failed command before
  the pipe leaves a file of no words in place of a good one.
- The rows `c..`, ` ...` and `  ..d` are filled as a square of 3 by 3, since their indents are dropped.
- A 15 by 15 grid with no blocks takes 130 s on four cores, within the default budget.
- A list with scores, as in `cat;50`, is refused. Many setters' lists have them.
- NOTES.md says that a grid can be any size, but time and memory grow faster than the grid. One of
  5,000 slots took 1.3 s and 65 MB. I stopped one of 32,000 after 100 s and 500 MB.

### What showed nothing wrong
- The gaps that README.md names: the packer, how `match` sorts out a walk's words, and the filler's
  narrowing and jumps back. I ran 3,800 random lists of up to 120,000 words through `pack`, `list`
  and `match`, against a scan, and 45,000 grids through `fill`. Every fill kept the rules. Of the
  11,529 grids that were called impossible, a separate solver agreed on all but 31, which were too
  hard for it.
- Sound files that the packer would never write, with unmerged states and arcs of eight bytes, and
  1,800 copies of those with a bit changed and the checksum made to fit.
- Twenty million words, words of five million letters, one word two million times, and half a
  million patterns at once.
- Links, pipes, devices, closed streams, empty files, and a packed file joined to itself.
- `stet test --for 5m`.

### What the claims permit
- `fill`'s claim would let it call every grid impossible, and no claim says which words the packer
  stores or which `match` prints. README.md already lists those as only tested.
- The arc's round trip is proved of `arcs.encode`, which the packer doesn't call. They share
  `arcs.join`, but the packer works out its own address. `grids.parse`'s claim would let it refuse
  every grid. README.md now says both.
