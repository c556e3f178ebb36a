# Notes

## Open questions
None.

## Rules that must always hold
1. The packed file holds exactly the words that went in.
2. The automaton is minimal: no ending is stored twice.
3. A pattern finds the same words as a scan of the original list.
4. A file that's truncated, has a bad checksum or has an arc that points astray is refused, and
   never gives an answer or a crash.
5. A finished grid keeps my letters and blocks, and has a listed word in every slot, with none
   repeated.
6. I'm told that a grid can't be filled only if it really can't. If the search budget ran out, I'm
   told that instead.
7. `pack` never replaces a file that has anything in it, unless that's a packed file, and a `pack`
   that's refused changes no file.
8. A grid is read with its rows lined up as I drew them, or it's refused.
9. Every word comes back with the score that I last gave it, and no word under my floor is listed,
   matched, counted or chosen for a grid.
10. A fill is called the best possible only if no fill has a higher weakest score.
11. With no scores in the list and none of the options for them, the packed bytes and every answer
    are as they were before there were scores.
12. With `--backup`, the dictionary that I had is always whole under at least one of the two names,
    even after a crash or a full disk.
13. A later `pack` to the same output never alters a backup, except by making a new one. Running a
    command twice doesn't cost me my backup.
14. The new dictionary has the same bytes with `--backup` as without it, and without the option
    everything is as it was before there were backups.
15. A sound backup, which is one that `list` would open, is never replaced by a damaged dictionary,
    or lost to a `pack` that isn't allowed to replace its output.
16. When `pack` replaces a dictionary, by name or through a link, the new one opens and has just my
    words.
17. `pack` refuses to back up over an OLD that isn't empty or packed, and changes nothing.

## Other rules
- A word is one or more of A to Z, in either case, so `Paris` and `paris` are one word. Anything
  else refuses the list, and so does a score with no word. If a line's word and score are both wrong,
  the score is reported.
- The same words and scores always give the same bytes, so `cat;50` packs just as `cat` does. A
  word's last line decides even if it has no score, and then the word scores 50.
- A file with a score above 100, or without a score for each word, is damaged.
- A word that's in the list more than once is stored once. Blank lines, space around a word or
  after a row, and a byte-order mark are ignored. But a blank line between a grid's rows is refused.
- A message counts rows and columns from the grid's first square, without blank lines or the indent.
- A file holds at most 4,294,967,295 words. A word or a grid can be any size.
- `pack` refuses to save over the list that it reads, whether that's named or redirected to standard
  input. It reports its totals on standard error.
- A list that's empty or has a mistake is reported ahead of an output that can't be replaced. A file
  of no words that was packed earlier still opens.
- `pack` writes to /dev/stdout or /dev/stderr, or a link straight to either, whatever the stream is
  redirected to. The same file under any other name is judged by what it holds, and replaced. But if
  that name only gets there through a descriptor, as /dev/fd/3 or a link to a link to /dev/stdout does,
  `pack` exits with 2, unless the file is empty and isn't standard error's.
- `pack --backup OLD` copies the dictionary that it replaces to OLD, byte for byte, and says so ahead
  of its totals. If the output is missing, has no bytes, is simply written to or already has the new
  bytes, OLD is neither looked at nor mentioned.
- OLD has to be a new name, or a regular file that has no bytes or is packed. A link there stays, and
  the backup goes where it leads. If OLD is anything else, is the output under any name or can't be
  saved, `pack` exits with 2, names OLD and leaves the dictionary as it was.
- A new OLD gets the dictionary's permissions, less the umask. One that's there keeps its own.
- A mistake in the list, or an output that `pack` may not replace, is reported ahead of a problem with
  OLD, and leaves the earlier backup alone. A crash or a failing disk between the two saves may leave
  the dictionary that I had under both names.
- If the system gives no warning that it will refuse to replace the output, as for a file that's
  mounted by itself, `pack` puts OLD back as it was and says so, or says that it couldn't. A crash
  before then leaves the dictionary that I had under both names.
- Packs that run at once don't take turns. The last to finish wins, and each backs up the dictionary
  that it found. One that finds OLD changing as it saves there gives way, and exits with 2.
- `list` and `match` give words in alphabetical order, and `match` answers its patterns in the order
  given, each labeled as it was written. If any pattern is invalid, it answers none. On standard
  input, any space separates patterns.
- A slot is a run of two or more squares, across or down. A blank that's in no slot is refused, since
  no word would fill it.
- A word that the setter wrote in full has to be listed. An entry is written in full if the grid
  gives a letter for each of its squares.
- A search may keep words that it has found, within bounds. It may not build a list or an index of
  the whole dictionary. `fill` keeps a slot's candidates once there are 4,096 or fewer, and about
  20 MB of recent results. `match` keeps a batch's answers until they're printed.
- One run of `match` takes about as long as its patterns do in smaller runs, or less, in any order.
  The memory for their answers doesn't grow with their number.
- The budget counts only tries, so that an answer doesn't depend on the machine. Every slot costs at
  least one, even if the setter wrote it out in full, and costs it again in each search of `--best`.
- The same words, scores, grid and options always give the same fill, on any number of cores. Words
  that weigh the same needn't be tried alphabetically. A grid that isn't finished isn't printed.
- `invent` gives different words of two or more letters, in alphabetical order, and the same ones
  for the same count and `--seed`.
