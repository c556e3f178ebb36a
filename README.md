# crossfill

crossfill is a command for crossword setters who have a huge word list. It packs the list into a
small file, called a dictionary. It can then find the words that fit a partly filled slot, or fill a
whole grid around your own letters. The dictionary is a minimal acyclic automaton, which stores each
shared ending once, and it's searched as it stands, without being unpacked.

The examples below can be run in order, from the top of this project. First build the command:

    $ stet build -o crossfill

## Packing a list

A list has a word on each line. If you don't have one, `invent` makes up pronounceable words. `pack`
turns it into a dictionary, and `list` prints a dictionary's words again.

    $ ./crossfill invent 500000 > words.txt
    $ ./crossfill pack words.txt -o words.xwd
    packed 500,000 words into 1,883,693 bytes
    $ ./crossfill list words.xwd | head -3
    ab
    aba
    abablilgians

Words have the letters A to Z, in either case and any order, and come back in lower case. A list
with no words is refused. To read a list or a grid from standard input, give `-` as its name.

## Filling a grid

A grid has a line for each row, with `#` for a block, `.` or `?` for a blank, and any letters that
you want to keep. `fill` puts a listed word in every slot, and never uses one twice.

    $ printf '..t\n...\ns..\n' | ./crossfill fill words.xwd -
    bot
    alo
    soa
    $ ./crossfill fill words.xwd examples/daily.txt | head -4
    scas#reste#bara
    eere#eathe#elas
    eale#stred#eare
    stenoosoarender

The rows may be indented, but each needs just the same spaces and tabs before it as the first, or the
grid is refused. An entry that you write in full has to be in the dictionary too.

`fill` always takes the slot with the fewest candidates, and tries first the word that leaves its
crossings the most choice. When a slot has none left, it goes back to the word that's to blame. It
gives up after trying 10,000 words, or as many as `--budget` says, and tells you that it did.

## Finding words for one slot

`match` prints the words that fit each pattern, or counts them. A pattern has letters, and `?` or `.`
for a blank. If you give no patterns, it reads them from standard input.

    $ ./crossfill match words.xwd 'st?t'
    st?t: stat stet stit stot stut
    $ ./crossfill match words.xwd --count '???????'
    ???????: 75026

## Scores

A line of the list may be `WORD;SCORE`, with a score from 0 to 100 and any space around either part.
A line with no semicolon scores 50. If a word is listed more than once, its last line decides, even
if that has no score. The first command here gives the invented words some arbitrary scores.

    $ awk '{ print $0 ";" NR % 101 }' words.txt > rated.txt
    $ ./crossfill pack rated.txt -o rated.xwd
    packed 500,000 words into 2,383,693 bytes
    $ ./crossfill match rated.xwd --scores --min-score 60 'st?t'
    st?t: stet;95 stit;66 stot;70 stut;70
    $ ./crossfill fill rated.xwd examples/daily.txt --min-score 50 --best > filled.txt
    the weakest score is 93, and the budget ran out, though a better fill may exist

- `--min-score N` leaves out the words that score less, from `list`, `match`, its counts and `fill`.
  An entry that you wrote in full is exempt, though it has to be listed. One that its crossings
  complete isn't exempt.
- `--scores` prints each word as `cat;60`. `fill` follows the grid with a blank line, and then a
  numbered line for each slot, such as `4 across ore;55`.
- `fill --best` raises the weakest score among the entries that you didn't write in full. It fills
  the grid as usual, and then again and again with a floor just above the weakest score so far, all
  from one budget. Standard error gives the last fill's weakest score, and says either that it's the
  best possible or that the budget ran out.

**How `fill` weighs a word.** The choice that a word leaves is the product, over its crossings, of
how many candidates each would have left. That's tripled for every ten points of the word's score,
and the word with the most is tried first. So a word that scores 70 comes before one that scores 50,
unless it leaves under a ninth as much choice. Words that weigh the same may be tried in any
order, but the same input always gives the same fill, on any number of cores.

Scores take a byte for each word, after the same minimal automaton, in a file that's marked `XWD2`.
If every word scores 50 they're left out, and the file is the `XWD1` that earlier versions wrote.
Those versions can't open an `XWD2`.

## Going back one step

With `--backup OLD`, `pack` keeps the dictionary that it replaces as OLD, byte for byte, and says so
on standard error. To go back, copy OLD over the dictionary.

    $ ./crossfill pack rated.txt -o words.xwd --backup words.old
    kept the old dictionary as "words.old"
    packed 500,000 words into 2,383,693 bytes
    $ cp words.old words.xwd

The copy is on the disk before the output is replaced, so after a crash or a full disk the dictionary
that you had is whole under at least one of the two names.

## Exit codes

| Exit code | Meaning |
|-|-|
| 0 | Done, even if a pattern has no matches, or `--best` ran out of budget after finding a fill |
| 1 | The grid can't be filled from these words, or from those that reach `--min-score` |
| 2 | A mistake in the command, a word, a score, a pattern or the grid, or a file that can't be read or saved |
| 3 | The search budget ran out, though a fill may exist |
| 4 | The packed file is damaged |

## Which files `pack` replaces

### The output
- A file is replaced only if it has no bytes, or begins with `XWD1` or `XWD2` as a packed file does.
  So a damaged dictionary can be rebuilt in place.
- Any other file, or one that can't be read, is left alone. Remove it first if you want its name.
- The list that's being packed is never saved over, whether you name it or redirect it to standard
  input.
- A link stays, and the file that it leads to is judged and replaced, even if `pack`'s own output or
  errors are redirected there. With `--backup`, OLD gets the bytes that the link led to.
- A device or a pipe is simply written to. So are /dev/stdout, /dev/stderr and a link straight to
  either, wherever the stream is redirected. Any other way to a dictionary through a descriptor, such
  as /dev/fd/3, is refused.

### The backup
- No backup is made if the output doesn't exist, has no bytes, is simply written to or already has
  just the new bytes. OLD is then neither looked at nor mentioned, so running a command twice doesn't
  cost you your backup.
- The copy takes the place of an earlier backup, so you can give the same name every time. But as
  with the output, a file is replaced only if it has no bytes or begins as a packed file does, so
  `--backup words.txt` can't cost you a list. A link at OLD is followed.
- A damaged dictionary is backed up too, unless OLD is sound, which means that `list` would open it.
  Then `pack` exits with 2, names OLD and changes no file. Go back to OLD, or leave out `--backup` to
  rebuild the dictionary in place.
- If OLD is any other file, a device, a pipe or the output itself under any name, or can't be saved,
  `pack` exits with 2, names OLD and leaves the dictionary as it was.
- If you may not replace the dictionary, as when it's someone else's in a folder with the sticky bit,
  `pack` exits with 2, and OLD is left with the bytes that it had, or absent if it was absent.

## Limits

- Two corrections at once can lose one. Packs don't take turns, and each backs up the dictionary that
  it found, so one that's saved in the meantime can be replaced without being kept.
- A list that's cut inside a line is packed as it stands, so `cat;85` can become `cat;8`. `pack` can't
  tell that a pipe stopped halfway, and the words that arrived replace the old dictionary. `--backup`
  keeps that one.
- A crash or a full disk between the two saves of `pack --backup` can cost the earlier backup. The
  dictionary that you had is then under both names.
- A new backup doesn't get the dictionary's group.
- A dictionary whose first four bytes are damaged is neither replaced nor backed up, since it looks
  like any other file.
- A byte-order mark is ignored only at the very start of the input.
- `-o /dev/stderr`, or `-o /dev/stdout` with `2>&1`, has the totals after the packed bytes, so what it
  writes won't open.
- "Can't be filled" names no slot, even if an entry that you wrote in full isn't listed.

## Size and speed

Half a million invented words take 4.8 MB as text and 1.9 MB packed. On a four-core machine:

| Job | Time | Memory |
|-|-|-|
| Packing them, sorted or not | 0.05 s | 24 MB |
| Packing 5 million | 0.4 s | 143 MB |
| Counting the matches for 20,000 partly filled slots | 0.03 s | 12 MB |
| Listing those matches, which are 127 MB of text | 0.11 s | 52 MB |
| Filling a 15 by 15 grid of 66 to 78 slots | 0.04 to 0.09 s | 13 MB |
| Using up the default budget on an open 8 by 8 square | 0.15 s | 18 MB |
| Using it up on a 15 by 15 grid of only 44 slots | 10 s | 41 MB |

`python3 bench/heavy_day.py FOLDER ./crossfill` times those jobs, and checks that a later build gives
the same answers. The budget counts tries and not time, and a try costs most among long, open slots.
A 15 by 15 grid with no blocks at all takes over two minutes to be found impossible. A grid with
tens of thousands of slots can take minutes too.

With scores drawn evenly from 0 to 100, the half million words pack into 2.4 MB in 0.1 s. The
entries of examples/daily.txt then average about 90. `--best` takes 2 to 3 s there, and over twelve
such lists it reached weakest scores from 82 to 94.

Opening a file notes how long the words through each arc are, in as many bytes again as the file, so
that a search can skip arcs. Patterns of one length share a single walk. If their answers are too
large to keep, `match` only counts them, and finds them again in portions as it prints. `fill` walks the
file for each slot until it has no more than 4,096 candidates, and from then on sifts the ones that it
found. If a file has scores, opening it also notes how many words go through each arc, in four bytes
for each of the automaton's. Adding those up along a word's path says where its score is.

The format is described at the top of src/envelope.stet, src/automata.stet and src/arcs.stet.

## What's proved, checked and tested

The claims are beside the code, and their lemmas are in src/proofs/. They leave out running out of
memory, and assume that work on several cores gives a plain loop's result. Each proof covers one part
of the program. That a command passes your files and options to those parts, and prints their
answers, is only tested.

### Proved
- Opening a file always ends and can't crash, whatever its bytes.
- A good file that's cut short anywhere, or has any one byte changed, is refused. So is any file
  whose size or checksum isn't the one that it states, or that has a score above 100.
- Any other file with either mark is accepted just if its automaton is sound: each state's
  letters are in order, each arc leads forward to the start of a state and on to some word, each
  state is reached, and it has as many words as it says. Nothing can search a file that hasn't passed.
- Skipping arcs by the lengths of their words never hides a word.
- `match` and `fill` find words by the same walk through the file. It finds just the words that fit
  its pattern and reach its floor (the lowest score allowed), each once and in alphabetical order,
  and spells and counts their letters right. That it ends and can't crash is only tested.
- That walk and the lookup of a single word give a word the same score. That it's the score that your
  list gave is only tested.
- When `fill` narrows a slot's list of candidates, it keeps just those that fit, and notes just the
  letters that they have. Building that list, and remembering it for later, are only tested.
- Reading a word list always ends and can't crash, and gives the packer only words of one or more of
  a to z. That they're the list's words, and in order, is only tested.
- A pattern is accepted just if it's one or more letters and blanks, and no other can be matched.
- A grid that's accepted has the same space before every row. It's read square for square, and its
  text is written in the same way. Every slot is found, once, and nothing else is taken for one.
  That a good grid is accepted, and which row a refusal names, are only tested.
- A single arc reads back as it was written, and a shorter distance never takes more bytes than a
  longer one. That the packer gives it the right letter and distance, and stores its bytes right, is
  only tested.
- `pack` should replace only a file that has no bytes or begins with `XWD1` or `XWD2`. It's proved
  to recognize just those, if the file isn't changing, and to check a path before saving there. That
  the check then refuses any other file is only tested.
- A backup has just the bytes that were read from the output, and is never empty. Once `pack` finds
  that those bytes would be lost, it succeeds only if it saves them. It's only tested that it reads
  every output that it replaces, compares that with the new dictionary, and saves the backup first.

### Checked on every run
- A grid is only printed if it keeps your letters and blocks, and has one of the file's words in
  every slot, with none repeated. The filler is proved to return nothing that fails this check, and
  the check is proved to mean just that, including how it finds the slots and looks up a word. If
  the search broke a rule, the program would crash and print no grid.
- In the same way, a grid is only printed if each entry that you didn't write in full reaches the
  floor. The weakest score that `--best` finds is proved to be the lowest among those entries, or 100
  if there are none.
- `pack` opens its own file before saving it, so one that would be refused is never saved.

### Only tested

**Packing.** The file holds exactly the words that went in, each with the score on its last line, and
the automaton is minimal. `list` prints those words and keeps to its floor. The packer is compared
with a plain version, and a separate reader in test/packed_files.py checks files of up to half a
million words. test/scores.py tries as many with scores.

**Matching.** A pattern finds the same words as a scan of the list. What isn't proved is how `match`
combines patterns for one walk, sorts its words out among them and prints them.

**Filling.** A grid is only called impossible if it is, with or without a floor. A fill is only called
the best possible if none has a higher weakest score, and `--best` is never weaker than a plain
`fill`. Words are tried in the order that's described above, and entries are numbered right. What
isn't proved is how the filler combines walks, narrows the squares and jumps back. It's compared with
trying every letter on small grids, and with a plain version that has to take as many tries. It's
also tried on grids with a planted fill, from a list of 300,000 words.

**Saving.** `pack` keeps to the rules above on which files it replaces, and changes no file when it
refuses. It looks just before it saves, so it can miss what another program writes there during the
save. A crash or a full disk leaves the old file or the new one.

**Backups.** After a crash or a full disk, the old dictionary is whole under at least one of the two
names, and running the command again finishes the job. `--backup` doesn't change the new dictionary,
and makes a copy that a later `pack` doesn't alter. A sound backup isn't replaced by a damaged
dictionary, or lost to a `pack` that may not replace its output. test/pack_as_root.sh tries a sticky
folder and refused renames, but only if root runs it.

**Speed.** Packing stays quick when many endings are nearly alike. One run of `match` takes about as
long as its patterns do in smaller runs, or less, in any order and in bounded memory.
test/match_pace.py tries a million patterns, and slow/match_pace.sh five million words.

**Every command.** Neither packing nor a search of a file that was accepted crashes. `pack`, `match`
and `fill` give the same answers on one core, two, three and all of them. Every command exits with 2
if the disk fills up as it prints.

To check all this, run `stet prove --thorough` and then `stet test --thorough --scripts`. Each module's
tests are beside it, each command's are in src/commands/, and the scripts in test/ try the built
command.
