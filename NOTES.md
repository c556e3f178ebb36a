# Notes

## Open questions
- **What is a word?** The spec doesn't say. Here it's one or more of the letters A to Z, and case
  doesn't matter, as in a crossword. So `Paris` and `paris` are one word, which comes back as
  `paris`. A list with anything else in a word, such as a digit, a hyphen or an accent, is refused,
  so that no word is dropped or respelled unnoticed.
- **Does a word that the setter wrote out in full have to be listed?** The spec wants a listed word
  in every slot, so it does. A theme entry has to be added to the list first.

## Rules that must always hold
1. The packed file holds exactly the words that went in.
2. The automaton is minimal: no ending is stored twice.
3. A pattern finds the same words as a scan of the original list.
4. A file that's truncated, has a bad checksum or has an arc that points astray is refused, and
   never gives an answer or a crash.
5. A finished grid keeps my letters and blocks, and has a listed word in every slot, with none
   repeated.
6. I'm told that a grid can't be filled only if it really can't. If the search budget ran out, I'm
   told that instead.
