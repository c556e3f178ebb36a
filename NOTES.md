# Notes

## Open questions
None.

## Rules that must always hold
1. The packed file opens, and holds exactly the words that went in, even if it replaced a dictionary
   by name or through a link.
2. The automaton is minimal: no ending is stored twice.
3. A pattern finds the same words as a scan of the original list.
4. A file that's truncated, has a bad checksum or has an arc that points astray is refused, and
   never gives an answer or a crash.
5. A finished grid keeps my letters and blocks, and has a listed word in every slot, with none
   repeated.
6. I'm told that a grid can't be filled only if it really can't. If the search budget ran out, I'm
   told that instead.
7. `pack` never replaces a file that has anything in it, as its output or as the backup OLD, unless
   that's a packed file. A `pack` that's refused changes no file.
8. A grid is read with its rows lined up as I drew them, or it's refused.
9. Every word comes back with the score that I last gave it, and no word under my floor is listed,
   matched, counted or chosen for a grid.
10. A fill is called the best possible only if no fill has a higher weakest score.
11. A list without scores packs as `XWD1`, and the files that earlier versions packed still open.
12. With `--backup`, I can go back one step. The dictionary that I had is always whole under at least
    one of the two names, even after a crash or a full disk. A later `pack` to the same output alters
    the backup only by making a new one, and running a command twice doesn't cost me it. A sound
    backup, which is one that `list` would open, is never replaced by a damaged dictionary, or lost
    to a `pack` that isn't allowed to replace its output.
13. The new dictionary has the same bytes with `--backup` as without it.

## Other rules
### Word lists and packed files
- A list is refused if a word has anything but letters, or a score has no word. If a line's word and
  score are both wrong, the score is reported. Blank lines and space around a word are ignored.
- A word is stored once, however often it's listed, and `Paris` and `paris` are one word. The same
  words and scores always give the same bytes, so `cat;50` packs just as `cat` does.
- A file holds at most 4,294,967,295 words. A word or a grid can be any size.
- A file that's marked `XWD2` is damaged if it lacks a score for each word.
- A file of no words that was packed earlier still opens.
- `invent` gives different words of two or more letters, in alphabetical order, and the same ones
  for the same count and `--seed`.

### Saving
- `pack` reports the first of these: an output that's the list itself, a list that's empty or has a
  mistake, an output that it may not replace, and a problem with OLD. Each leaves the earlier backup
  alone.
- An output that's only reached through a descriptor, as /dev/fd/3 or a link to a link to /dev/stdout
  is, is written to if its file is empty and isn't standard error's.
- `pack` reports its totals on standard error, after any word of a backup.
- A new OLD gets the dictionary's permissions, less the umask. One that's there keeps its own.
- If the system gives no warning that it will refuse to replace the output, as for a file that's
  mounted by itself, `pack` puts OLD back as it was and says so, or says that it couldn't. A crash
  before then leaves the dictionary that I had under both names.
- Of packs that run at once, the last to finish wins. One that finds OLD changing as it saves there
  gives way, and exits with 2.

### Listing and matching
- `list` and `match` give words in alphabetical order, and `match` answers its patterns in the order
  given, each labeled as it was written. If any pattern is invalid, it answers none. On standard
  input, any space separates patterns.
- A search may keep words that it has found, within bounds. It may not build a list or an index of
  the whole dictionary. `fill` keeps about 20 MB of recent results, and `match` keeps a batch's
  answers until they're printed, so that their memory doesn't grow with the number of patterns.

### Filling
- Space after a row is ignored, and so are blank lines before and after a grid. A blank line between
  its rows is refused.
- A message counts rows and columns from the grid's first square, without blank lines or the indent.
- A slot is a run of two or more squares, across or down. A blank that's in no slot is refused, since
  no word would fill it.
- An entry is written in full if the grid gives a letter for each of its squares.
- Every slot costs at least one try of the budget, even if the setter wrote it in full, and costs it
  again in each search of `--best`.
- A grid that isn't finished isn't printed.
