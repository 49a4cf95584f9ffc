# Notes

## Open questions
None.

## Rules that must always hold
1. If I stack the cards as an answer says, I see its picture, cell for cell.
2. A card that I flip shows its back, with its windows mirrored.
3. If a challenge is marked unique, no other stack shows its picture, apart from cards that are completely hidden.
4. No card falls into pieces when I cut out its windows.
5. The cards that I print, fold and cut are the ones that the answers were worked out for.
6. If I demand a grade and get a deck, the answer has that many cards, and every shorter stack has been excluded. A search that stopped early doesn't count.
7. A deck that misses any of my demands is never written.
8. A request with no demand, no range and no `--ink` gives the same pages as before, apart from the deck's code, the dots on hidden squares and the words about them, as quickly.
9. A letter has one ink everywhere in the file, so the cards match the challenges.
10. Choosing inks never moves a window or changes a cell's letter.
11. A request without `--ink` gives the same pages and list as it did before inks could be chosen, apart from those same additions, as quickly.
12. Every card, the challenges and the answers in a file carry one code, and the same cards always get that code.
13. A request that was accepted before decks had codes, and still is, gives the same windows, letters and list, as quickly.

## Other rules
Decided by the owner:
- A picture has 2 to 8 cells each way, in eight colors, so that a bit plane is one 64-bit word.
- Every card has an uncut frame around its cells, which lines the stack up and carries the labels. A card is in one piece if each of its solid cells is joined to that frame, edge to edge. A corner doesn't hold.
- Two stacks are the same only if, without their completely hidden cards, they have the same cards in the same order, each lying the same way. Swapping two cards that don't overlap makes another stack, and so does turning a symmetrical card.
- A picture that looks the same when turned is never unique, since its whole stack can be turned. It gets a mark of its own.
- A deck has 2 to 26 cards, since one card is no stack, and each is named by a letter.
- The table may not show through. Every cell of a picture comes from a card, even a white one.
- A blank line doesn't end a picture, so rows may be spaced out. If staff forget a name, or write it as `# Fish` with no colon, its rows join the picture before it.
- Unique comes before hard wherever no demand says otherwise. The designer settles for shorter stacks if that leaves even one fewer challenge with other answers.
- A seed gives the same deck in a later release, so that staff can reprint a lost card. That rules out making the program faster by searching less, or in another way. It doesn't rule out printing another of a challenge's answers, where it has several.
- A count that gives no deck without the demands gives none with them. That's how a range can take the first count that works, and still keep its deck when staff write down that deck's grades.
- A shared ink that spoils a mark or a demanded grade is refused, and any other is accepted. Inks never change the list, so a weaker mark is never printed in place of refusing.

Demands and ranges:
- After the last colon of its name, a picture may demand a grade, `unique` or both. A grade demands a shortest answer of exactly two, three, four or five cards. `unique` is also met by "one answer, which also works turned".
- If the deck that a request gives without its demands meets them all, that is the deck, with the same pages. Otherwise it's the one with the most unique answers, of those found that meet them all.
- A range takes the lowest count that gives such a deck, with the pages and the list of that count alone, and then a line such as `Cards: 9`. Counts too small for a demanded grade are passed over.
- These exit with 2 before any search, and give the line: an unknown or repeated word or two grades, a name that has only demand words after one of its own colons, a grade that needs more cards than are allowed, different grades on pictures that share a stack, a comment with a colon between two rows, and a comment that ends with a colon and a demand and has a row next.
- If decks are found but none meets every demand, it exits with 1, writes nothing, and names each picture that the closest deck fails. That's the deck that satisfies the most pictures, at any count, and then has the most unique answers, and then the fewest cards. A turned copy counts as a picture, and is named too.

Inks:
- `--ink P=#8b5a2b` prints every `P` cell in that ink, on the cards, the challenges and the answers, whether or not a picture uses the letter. The deck, the list and the rest of the file are those of the request without it.
- The letter is written as in a picture, so `p` is unknown. The six hex digits may be in either case, which makes no difference to the file.
- An unknown letter, a letter that's named twice, even with the same ink, or an ink in another form exits with 2 before any search, and names `--ink`.
- If letters share an ink, chosen or usual, the finished deck is judged again as it will look. If a mark for a single answer or a demanded grade can't then be confirmed, it exits with 2, writes nothing, and names `--ink`, the letters and each such picture. It doesn't try another deck or count.
- A challenge with other answers and no demanded grade keeps its printed answer and grade, even if a shared ink gives it a shorter one.
- Inks are the same only if all six digits are. Telling close shades apart is left to staff.

The rest:
- A deck shows all of the pictures, or nothing is written. No picture is left out or altered.
- In a stack that the designer plans, each card shows at least half of an even split of the picture. A shorter answer that turns up by chance needn't, and is printed in its place.
- At least an eighth of each card is windows, and at least a quarter is solid.
- The deck has exactly as many cards as were asked for. Any that no printed answer uses are named under the list of challenges.
- A deck's code is in capitals and digits, with no 0, 1, I or O, and stays the same in later releases. The same cards under other labels are another deck, with another code.
- An oblong card can be flipped and given a half turn, but not a quarter turn.
- Pictures that are the same apart from a turn share one stack, and so one grade. A demand on one holds for them all.
- Challenges are numbered from the fewest cards to the most, and otherwise in the order of the file.
- If the folder in `--out` is missing, or is a file, that exits with 3 before any search, and gives the path. Mistakes in the options or the pictures come first, apart from a shared ink, which takes a search to judge. Any other failure to save may come after the search.
- Two pictures can't have the same name, and the output can't be the file of pictures.
