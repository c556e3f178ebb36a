# crossfill

Packs a huge word list into a small file, and fills crossword grids by searching that file's bytes.
The file is a minimal acyclic automaton, with arcs of 1 to 8 bytes, and is never unpacked.

## Using it

    stet build -o crossfill

    ./crossfill invent 500000 > words.txt         # or bring your own list, a word to a line
    ./crossfill pack words.txt -o words.xwd
    ./crossfill list words.xwd | head -3
    ./crossfill match words.xwd 'st?t'            # st?t: stat stet stit stot stut
    ./crossfill match words.xwd --count '???????' # ???????: 75026
    ./crossfill fill words.xwd examples/daily.txt
    printf '..t\n...\ns..\n' | ./crossfill fill words.xwd -

Words have the letters A to Z, in either case and any order, and come back in lower case. In a
pattern or a grid, `?` or `.` is a blank. A grid has a line for each row, and `#` for a block. If
`match` is given no patterns, it reads them from standard input.

`fill` always takes the slot with the fewest candidates, and tries first the word that leaves its
crossings the most choice. When a slot has none left, it goes back to the word that's to blame. It
gives up after trying 10,000 words, or as many as `--budget` says.

| Exit code | Meaning |
|-|-|
| 0 | Done, even if a pattern has no matches |
| 1 | The grid can't be filled from these words |
| 2 | A mistake in the command, a word, a pattern or the grid, or a file that can't be read or saved |
| 3 | The search budget ran out, though a fill may exist |
| 4 | The packed file is damaged |

## Size and speed

Half a million invented words take 4.8 MB as text and 1.9 MB packed. On a four-core machine:

| Job | Time | Memory |
|-|-|-|
| Packing them, sorted or not | 0.05 s | 24 MB |
| Packing 5 million | 0.4 s | 143 MB |
| Counting the matches for 20,000 partly filled slots | 0.03 s | 12 MB |
| Listing those matches, which are 127 MB of text | 0.11 s | 52 MB |
| Filling a 15 by 15 grid of 66 to 78 slots | 0.04 to 0.09 s | 13 MB |
| Using up the default budget on an open 8 by 8 square | 0.15 s | 18 MB |
| Using it up on a 15 by 15 grid of only 44 slots | 10 s | 41 MB |

`python3 bench/heavy_day.py FOLDER ./crossfill` times those jobs, and checks that a later build gives
the same answers.

Opening a file notes how long the words through each arc are, in as many bytes again as the file, so
that a search can skip arcs. Patterns of one length share a single walk. `fill` walks the file for
each slot until it has no more than 4,096 candidates, and from then on sifts the ones that it found.

The format is described at the top of src/envelope.stet, src/dictionary.stet and src/arcs.stet.

## What's proved, checked and tested

**Proved**
- A good file that's cut short anywhere, or has any one byte changed, is refused. So is any file
  whose size or checksum isn't the one that it states.
- Checking a file's size and checksum can't crash, whatever its bytes. Nor can the plain check of
  its arcs, short of running out of memory, and that always ends. But it only runs to say what's
  wrong with a file that the fast check has refused.
- The encoding of a single arc reads back as it was written, and a shorter distance never takes more
  bytes than a longer one.

**Checked on every run**
- A grid is only printed if it keeps your letters and blocks, and has a listed word in every slot,
  with none repeated. The filler is proved to return nothing that fails this check, and the check is
  proved to mean that. Finding the slots and looking up a word, which it relies on, are only tested.
- A file's arcs are all checked before it's searched, and before `pack` saves it.

**Only tested**
- The file holds exactly the words that went in, and the automaton is minimal.
- A pattern finds the same words as a scan of the list.
- Arcs that point astray are refused, even if the checksum fits. The fast check that does so is
  compared with the plain one, and so is the walk's own decoding of arcs with the proved one.
- Neither that fast check nor a search of a file that it accepted crashes.
- The packer writes the same bytes as a plain version, and the filler finds the same fill as one, in
  the same number of tries.
- A grid is only called impossible if it is. That's compared with trying every letter on small
  grids, and tried on larger ones that are known to have a fill.
- A crash or a full disk during `pack` leaves the old file or the new one.
