# Notes

## Open questions
- **How small is a small picture?** Taken as 2 to 8 cells each way, in eight colors, so that a bit plane is one 64-bit word.
- **May a card have a frame?** Taken as yes. Every card has an uncut frame around its cells, which lines the stack up and carries the labels. A card is in one piece if each of its solid cells is joined to that frame, edge to edge. A corner doesn't hold.
- **When are two stacks the same?** Taken strictly: only if, without their completely hidden cards, they have the same cards in the same order, each lying the same way. Swapping two cards that don't overlap makes another stack, and so does turning a symmetrical card.
- **Is a picture that looks the same when turned ever unique?** Taken as no, since its whole stack can be turned. It gets a mark of its own.
- **How many cards may a deck have?** Taken as 2 to 26, since one card is no stack, and each is named by a letter.
- **May the table show through?** Taken as no. Every cell of a picture comes from a card, even a white one.
- **Does a blank line end a picture?** Taken as no, so rows may be spaced out. But if staff forget a name, or write it as `# Fish` with no colon, its rows join the picture before it. That goes unnoticed if all the pictures still come out the same size. The alternative is to refuse rows after a blank line.
- **Is one more unique answer worth all the harder grades?** Taken as yes, so pictures that are much alike can give a puzzle whose challenges are all easy, and mostly have several answers even so. The alternative is to keep a spread of grades, which would change some seeds' decks.
- **Must a seed give the same deck in a later release?** Taken as yes, so that staff can reprint a lost card. That rules out making the program faster by searching less, or in another way. It doesn't rule out printing another of a challenge's answers, where it has several.

## Rules that must always hold
1. If I stack the cards as an answer says, I see its picture, cell for cell.
2. A card that I flip shows its back, with its windows mirrored.
3. If a challenge is marked unique, no other stack shows its picture, apart from cards that are completely hidden.
4. No card falls into pieces when I cut out its windows.
5. The cards that I print, fold and cut are the ones that the answers were worked out for.

## Other rules
- A deck shows all of the pictures, or nothing is written. No picture is left out or altered.
- Unique answers come before hard ones. The designer settles for shorter stacks if that leaves fewer challenges with other answers.
- In a stack that the designer plans, each card shows at least half of an even split of the picture. A shorter answer that turns up by chance needn't, and is printed in its place.
- At least an eighth of each card is windows, and at least a quarter is solid.
- The deck has exactly as many cards as were asked for. Any that no printed answer uses are named under the list of challenges.
- An oblong card can be flipped and given a half turn, but not a quarter turn.
- Pictures that are the same apart from a turn share one stack, and so one grade.
- Challenges are numbered from the fewest cards to the most, and otherwise in the order of the file.
- Two pictures can't have the same name, and the output can't be the file of pictures.
