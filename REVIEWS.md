# Reviews

## 2027-01-06: independent review

### Bugs, worst first
All four are fixed, and the commits tell how.

1. **`pack - -o words.txt < words.txt` replaced the list** with the packed file, and exited with 0.
   It should refuse, as it does when the list is named.
2. **Packing took quadratic time when many endings were nearly alike.** The last list in
   test/packed_files.py has half a million pronounceable words, which the spec wants packed in
   seconds. It took 29 s, against 0.05 s for invented words. Six million random words of five
   letters took 7 s.
3. **A full disk gave exit code 101,** which is also a crash's, from `invent` and from a `match`
   that prints more than 64 MB. README.md gives 2.
4. **`echo 'C?T' | crossfill match words.xwd` labeled its answer `c?t`.** It should be `C?T`, as it
   is when the pattern is an argument.

### For the owner to decide
I tried each of these, and left it as it is. The first four are among NOTES.md's open questions.

- `cat words.txt | crossfill pack - -o words.txt` still loses the list, and a failed command before
  the pipe leaves a file of no words in place of a good one.
- The rows `c..`, ` ...` and `  ..d` are filled as a square of 3 by 3, since their indents are dropped.
- A 15 by 15 grid with no blocks takes 130 s on four cores, within the default budget.
- A list with scores, as in `cat;50`, is refused. Many setters' lists have them.
- NOTES.md says that a grid can be any size, but time and memory grow faster than the grid. One of
  5,000 slots took 1.3 s and 65 MB. I stopped one of 32,000 after 100 s and 500 MB.

### What showed nothing wrong
- The gaps that README.md names: the packer, how `match` sorts out a walk's words, and the filler's
  narrowing and jumps back. I ran 3,800 random lists of up to 120,000 words through `pack`, `list`
  and `match`, against a scan, and 45,000 grids through `fill`. Every fill kept the rules. Of the
  11,529 grids that were called impossible, a separate solver agreed on all but 31, which were too
  hard for it.
- Sound files that the packer would never write, with unmerged states and arcs of eight bytes, and
  1,800 copies of those with a bit changed and the checksum made to fit.
- Twenty million words, words of five million letters, one word two million times, and half a
  million patterns at once.
- Links, pipes, devices, closed streams, empty files, and a packed file joined to itself.
- `stet test --for 5m`.

### What the claims permit
- `fill`'s claim would let it call every grid impossible, and no claim says which words the packer
  stores or which `match` prints. README.md already lists those as only tested.
- The arc's round trip is proved of `arcs.encode`, which the packer doesn't call. They share
  `arcs.join`, but the packer works out its own address. `grids.parse`'s claim would let it refuse
  every grid. README.md now says both.

## 2027-01-07: independent review, after scores and backups

### Bugs, worst first
The first is fixed, and the commits tell how. The second only changes which good fill is printed,
and the owner has settled that ties needn't be alphabetical.

1. **`pack --backup` damages the dictionary, keeps no backup and exits with 0,** if the output is a
   link to a dictionary that standard output or standard error is redirected to.

       printf 'emu;70\nowl;35\n' | crossfill pack - -o real.xwd
       ln -s real.xwd link.xwd
       echo cat > words.txt
       crossfill pack words.txt -o link.xwd --backup mine.old >> real.xwd

   - Right: real.xwd has the new dictionary and mine.old the old one, as with `-o real.xwd`, or else
     `pack` exits with 2 and changes nothing. README.md says that a link is judged by what it leads
     to, and rule 12 that the old dictionary is always whole under one of the two names.
   - Seen: it says "packed 1 word into 23 bytes", and there's no mine.old. The new bytes are added
     to the end of real.xwd, which `list` then refuses with 4. `2>> real.xwd` damages it too. With
     `1<> real.xwd` they overwrite the old words, which are lost.
2. **`fill` doesn't always break a tie in alphabetical order,** as README.md says that it does.

       printf 'axx;60\ncxx;50\nae\nce\ncf\ncg\n' | crossfill pack - -o tie.xwd
       printf '...\n.##\n' | crossfill fill tie.xwd -

   - Right: `axx`. It leaves one down word, tripled for its ten extra points, and `cxx` leaves three.
   - Seen: `cxx`. With scores of 61 and 51, or 50 and 40, it does choose `axx`.
   - It happens without scores too. Pack `axb cxd a{e,f} b{e..i} ce d{e..n}`, a word to a line, and
     fill the rows `...` and `.#.`. `axb` leaves 2 × 5 and `cxd` leaves 1 × 10, but it chooses `cxd`.

### For the owner to decide
I tried each of these. The program does what its documents or the ticket say.

- Two corrections at once can lose one without warning. I ran two of
  `(list D --scores; echo WORD) | pack - -o D --backup OLD` together, 100 times. In 30, both exited
  with 0 and one's word was in neither file.
- If the dictionary is damaged, that same command packs just the new lines and exits with 0, and the
  damaged file takes the place of the last good backup. (That's now refused.)
- If the backup fits on the disk but the new dictionary doesn't, `pack` exits with 2 and the earlier
  backup is gone. The dictionary is then under both names.
- A new backup doesn't get the dictionary's group. One of mode 640, for a chosen group, gave a backup
  that the runner's own group could read instead. An OLD that's already there keeps its own mode.
- A dictionary whose first four bytes are damaged is neither replaced nor backed up, though the
  ticket says "even if it's damaged".
- A byte-order mark is only ignored at the very start. So corrections from an editor that writes one
  are refused when they follow `list --scores`, as "a word can have only the letters A to Z".
- A 15 by 15 grid with no blocks still takes 140 s, within the default budget.

### What showed nothing wrong
- 4,400 random lists of up to 150,000 lines, with repeats, mixed line ends and few or many scores,
  through `pack`, `list` and `match` with floors, against a scan.
- 60,000 grids through `fill`, checking its numbering, scores and floor. A separate solver agreed on
  14,268 small ones that were called impossible and 17,313 that were called the best possible. One
  more was too hard for it.
- 400 kills during `pack --backup`, each followed by the same command, and 150 rounds of four such
  packs at once. The old dictionary was always kept.
- About 40 other ways to name the output or OLD: chains of links, other descriptors, closed streams,
  /dev/shm, and long or non-UTF-8 names. I ran as root, so I didn't try files that can't be read.
- `--best` and floors on lattices, stacks, open squares and a grid of 31 by 32, from half a million
  scored words. None took over 9 s. Also words of three million letters, and five million repeats.

### What the claims permit
In a copy, I made three slips in src/main.stet, and `stet prove` still passed: `pack` replaced just the
files that it should leave alone, compared the old dictionary with the wrong bytes before a backup,
and `fill` ignored `--min-score`. README.md now says that those steps are only tested.

## 2027-01-07: a further review, where the last one didn't look

### Bugs, worst first
All three are fixed, and the commits tell how.

1. **A `pack` that may not replace its output can still cost the earlier backup.** It happens when
   the dictionary is someone else's, in a shared folder with the sticky bit. I ran this as root, with
   `setpriv` taking away the rights that an ordinary user lacks.

       mkdir -m 1777 club
       echo 'emu;70' | crossfill pack - -o mine.old
       echo 'owl;35' | crossfill pack - -o club/words.xwd
       chmod 666 club/words.xwd; chown 5 club club/words.xwd
       echo cat | setpriv --bounding-set=-fowner,-chown \
         crossfill pack - -o club/words.xwd --backup mine.old

   - Right: exit code 2, and mine.old still has `emu;70`. NOTES.md says that an output that `pack` may
     not replace leaves the earlier backup alone, and rule 7 that a refused `pack` changes no file.
     That's what happens if the dictionary or its folder is read-only.
   - Seen: "kept the old dictionary", then "access is denied" and exit code 2. Both files have
     `owl;35`, and `emu;70` is lost.
2. **`match` can take minutes where seconds would do, if a few wide patterns come first.**

       crossfill invent 5000000 > five.txt
       crossfill pack five.txt -o five.xwd
       awk 'BEGIN { for (s = "???"; length(s) <= 15; s = s "?") print s }' > open.txt
       awk 'length > 6 && NR % 20 == 0 {
         for (i = 1; i <= length; i++) printf "%s", rand() < 0.25 ? "?" : substr($0, i, 1)
         print ""
       }' five.txt | shuf --random-source=five.txt > slots.txt
       cat open.txt slots.txt | crossfill match five.xwd --scores | cksum

   - Right: seconds. Matching open.txt's 13 patterns takes 0.2 s, and then matching the 213,153 slots
     in runs of 8,000 gives just the same 222 MB in 12 s in all.
   - Seen: 186 s on four cores. With open.txt last it takes 46 s, and without `--scores` 11 s.
   - With half a million words it's milder. 2,600 patterns of only blanks take 0.7 s, and a million
     partly filled slots 1.2 s, but one run of both, in that order, takes 22 s. With only 20,000
     slots, which is the spec's scale, it takes under a second.
3. **A bad `--min-score` can be told the wrong range.** `crossfill list words.xwd --min-score -1` says
   that it "must be from 0 to 255", and so does 256. It should say 0 to 100, since 101 to 255 are
   refused too. The exit code is right.

### For the owner to decide
I tried each of these. The program does what its documents say.

- `pack words.txt -o /dev/stderr 2> words.xwd` exits with 0, but its totals follow the packed bytes,
  so `list` refuses the file. So does `-o /dev/stdout > words.xwd 2>&1`.
- A list that stops inside a line is packed as it stands, so `cat;85` cut short gives `cat;8`.
- If the disk fails just after the output is replaced, `pack` exits with 2, though the new dictionary
  is in place. The old one is in the backup.
- An entry that's written in full but isn't listed, or is written twice, gives only "this grid can't
  be filled from these words". It doesn't say which entry, and theme entries often aren't listed.

### What showed nothing wrong
- About 20 other arrangements of files and folders that can't be read or written, again with
  `setpriv`, and low limits on open files and on the stack.
- 1,855 runs of `pack --backup`, with a kill or one of four errors at each of its system calls on
  files in turn. The old dictionary was always whole under one name, and no file was partly written.
  Failed reads in `pack` and `list` never gave a short answer with exit code 0.
- Rules 11 and 14, against builds from before scores and before backups: 270 lists and 2,160 grids
  gave the same bytes, messages and exit codes. So did 432 of those commands under valgrind, which
  hides AVX-512 from the program.
- 1,327 symmetric grids of 15 to 25 squares a side, with theme entries, floors and `--best`, from
  invented words and from 56,602 taken from program text. None took over 9 s. The 263 fills kept the
  rules, and were accepted as grids in their turn. I didn't check the verdicts of "impossible".
- A list of over 4 GiB, five million scored words with the same first two letters and corrections
  after them, and 15,000 words that each begin the next. A budget of a million took 44 MB.
- Readers and writers that stall for 70 s, on blocking and nonblocking streams, a terminal as input,
  signals while `pack` reads, and 3,000 matches while the dictionary and its backup were replaced.
- About 60 odd commands and lists, including `pack` piped into `list`.

As the issue asked, I didn't go through what README.md calls proved.
