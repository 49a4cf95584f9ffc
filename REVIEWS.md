# Reviews

## 2027-01-08, at 12ad2d2
**No bug was found.**

### What was tried
- 760 random requests, from 2 by 2 to 8 by 8 cells and on 2 to 26 cards, with turned, mirrored, symmetrical and nearly identical pictures. They were run again with about 370 sets of demands, 190 ranges and 1,450 palettes. A separate solver read the printed cards, and agreed with every answer, grade and mark, and with each shared ink that was accepted or refused. Inks changed nothing else in the file, and each range matched its first count that works.
- Malformed inks, counts and seeds. Files with CRLF, byte-order marks or other encodings, two files joined, comments that resemble names, and names with markup, colons or control characters.
- Saving to standard output, through a dangling link and onto the pictures by other names, and losing standard output. One core gives the same file as four.
- Digits, blank and dotted pictures, 5,000 copies of one picture, and far too many pictures. Nothing panicked. The slowest took 59 seconds, to give up on 3,000 pictures of 2 by 2.
- The pages weren't looked at in a browser.

### For the owner to decide
These follow README.md or NOTES.md, but could hurt a user. The first three use this file, with `--cards 4`:

    Boat:
    .KR.
    .KRR
    OOOO
    BOOB
    Tree:
    .GG.
    GGGG
    .PP.
    .PP.

1. **Writing down what you have can change your cards, while the list stays the same.** With `Boat: easy`, Tree comes out unique. Add `Tree: unique`, and the list is identical, but cards A, B and D have other windows and colors. If a lost card A is reprinted from the second run, no stack shows Tree. Likewise, the demo on 6 cards with `Heart: hard` gives another deck once its eight grades are written down. README.md's "you can write down what you have and keep your cards" only holds of the deck that's given with no demands at all. Should it warn of that, or should a deck be kept here too?
2. **Some inks are refused, though the ticket says that any will do** (the open question in NOTES.md). `--ink Y=#f58a1f` exits with 2, though no picture uses `Y` or looks any different. The reason is real: Boat would also be shown by `A5 on B3 on C8 on D1`. On the demo with 6 cards, 14 of the 28 pairs of letters can't share an ink.
3. **An ink that only looks the same is accepted without a warning.** `--ink P=#222222` is refused, but `--ink P=#222223` prints Tree as unique. On paper, `A1 on C8 on B7 on D3` shows it as well as the answer, which ends on `D8`.
4. **A shared ink can leave a grade too high.** Take `One:` KR/GR, `Two:` RK/GK, `Three:` RG/GK and `Four:` GG/GG, with `--cards 5 --ink G=#d92b2b`. Three is printed as "medium, 3 cards", but `B8 on A2` and 22 other stacks of two show it. This only affects challenges that aren't marked as having a single answer, and demand no grade.

Smaller things: `cat p.txt | tmp/main /dev/stdin -c 4 -o p.txt` replaces the pictures, since a pipe hides where they came from. And when no deck is found on 26 cards, the message still advises more `--cards`.

## 2027-01-08, at 45070d5
**No bug was found.** This review looked where the one above didn't.

### What was tried
- 941 random requests, with stripes, rings, plain colors and shared borders, up to 70 pictures crowded onto 2 to 8 cards, `--effort` 1 to 3, and the highest and lowest seeds. Every printed answer showed its picture. On up to 10 cards, a separate solver also agreed with every grade and mark.
- Reprinting from another build. 778 of those requests gave the same pages, list and exit code without AVX-512, and at cdc46b6, before inks. So did the 354 that were run at 7bcbc0c, before demands, and the 155 at 969077e, before tuning.
- Searches that might stop early: 170 requests of nearly blank pictures on 11 to 26 cards, some with demands, and flags, dice and 40 dotted pictures. A solver in C agreed with all 1,320 printed grades and marks. None said "may have other answers", so that mark wasn't seen. The slowest run took 30 seconds.
- A file of pictures cut at every byte, the program's own pages and list as its input, and eight runs saving to one file at once. Also a save that passes the limit on file size, a loop of links, very long and non-UTF-8 file names, repeated options, and standard input or output redirected to the pictures.
- The pages still haven't been seen in a browser, since the machine has none.

### For the owner to decide
These follow README.md, NOTES.md or the ticket, but could hurt a user.

1. **`--effort` changes the deck, and the pages don't say how they were made.** README.md says that the same seed gives the same deck, and only that effort searches longer. But the demo with `--cards 6 --effort 2` has six other cards than with `--cards 6`, with the same labels, grades and marks. If a lost card A is reprinted from the wrong run, six of the eight pictures have no answer. Should the pages record the seed and effort, or README.md say to keep them?
2. **Two slips in writing a demand get past the reader,** and exit with 0.
   - In the demo, `Heart: expert: unique` demands no grade, since the last colon ends the name. On 6 cards it prints an easy challenge named "Heart: expert".
   - In the file above, `# Tree: Hard` in place of `Tree:` joins Tree's rows to Boat's, as one picture of 4 by 8. `# Tree: hard` is refused.
3. **A gray ink hides the shading in the answers.** With the file above and `--cards 4 --ink P=#aaaaaa`, three hidden `P` squares are shaded in that same gray, so they have the color of squares that show. The cards and labels are still right.

A smaller thing: a missing folder in `--out` is only reported after the whole search, which took 13 seconds on the demo with `--cards 6 --effort 1000`.
