# crossfill

Packs a huge word list into a small file, and fills crossword grids by searching that file's bytes.
