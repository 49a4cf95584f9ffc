# Notes

## Open questions
None.

## Rules that must always hold
1. If I print, fold and cut the cards, and stack them as an answer says, I see its picture, cell for cell. A card that I flip shows its back, with its windows mirrored.
2. If a challenge is marked unique, no other stack shows its picture, apart from cards that are completely hidden.
3. No card falls into pieces when I cut out its windows.
4. A deck that misses any of my demands is never written. If I demand a grade, the answer has that many cards, and every shorter stack has been excluded. A search that stopped early doesn't count.
5. A letter has one ink everywhere in the file, so the cards match the challenges. Choosing inks never moves a window or changes a cell's letter.
6. Every card, the challenges and the answers in a file carry one code, and the same cards always get that code.
7. A request gives the same cards and code in later releases, so that I can reprint a lost card. That rules out making the program faster by searching less, or in another way. It doesn't rule out printing another of a challenge's answers, where it has several.

## Other rules
Decided by the owner:
- A card is in one piece if each of its solid cells is joined to its uncut frame, edge to edge. A corner doesn't hold.
- Two stacks are the same only if, without their completely hidden cards, they have the same cards in the same order, each lying the same way. Swapping two cards that don't overlap makes another stack, and so does turning a symmetrical card.
- The table may not show through. Every cell of a picture comes from a card, even a white one.
- Unique comes before hard wherever no demand says otherwise. The designer settles for shorter stacks if that leaves even one fewer challenge with other answers.

Choosing a deck:
- A deck shows all of the pictures, or nothing is written.
- A shorter answer that turns up by chance is printed in place of the planned one, even if its cards don't each show their share of the picture.
- If the deck without demands misses one, the deck is the one that satisfies the most pictures, and then has the most unique answers. A turned copy counts as a picture, and is named if it's failed. If no count in a range meets every demand, the closest deck is chosen in the same way, and then by the fewest cards.
- A range passes over the counts that are too small for a demanded grade.
- A code is in capitals and digits, with no 0, 1, I or O.

Refusals:
- A mistake in the pictures is reported with its line, before any search. Besides those in README.md, these are mistakes: two pictures with the same name, an unknown or repeated word or two grades in a demand, a grade that needs more cards than are allowed, and different grades on pictures that share a stack.
- A mistake in `--ink` is reported before any search, and names the option. A letter that's named twice is one, even with the same ink.
- If a shared ink spoils a challenge, no other deck or count is tried.
- A missing folder in `--out`, or a file in its place, is reported with the path, after any mistake in the options or the pictures. A shared ink takes a search to judge, so it comes later, as may any other failure to save.
