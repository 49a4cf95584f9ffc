# Notes

## Open questions
- **How small is a small picture?** Taken as 2 to 8 cells each way, in eight colors, so that a bit plane is one 64-bit word.
- **May a card have a frame?** Taken as yes. Every card has an uncut frame around its cells, which lines the stack up and carries the labels. A card is in one piece if each of its solid cells is joined to that frame, edge to edge. A corner doesn't hold.
- **When are two stacks the same?** Taken strictly: only if, without their completely hidden cards, they have the same cards in the same order, each lying the same way. Swapping two cards that don't overlap makes another stack, and so does turning a symmetrical card.
- **May the table show through?** Taken as no. Every cell of a picture comes from a card, even a white one.

## Rules that must always hold
1. If I stack the cards as an answer says, I see its picture, cell for cell.
2. A card that I flip shows its back, with its windows mirrored.
3. If a challenge is marked unique, no other stack shows its picture, apart from cards that are completely hidden.
4. No card falls into pieces when I cut out its windows.
5. The cards that I print, fold and cut are the ones that the answers were worked out for.
