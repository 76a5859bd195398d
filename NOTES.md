# Notes

## Open questions about the spec
- It doesn't say whether several birds may walk at once. Here one walks at a time, so "the others" means all of them. A big huddle therefore needs a long record before everyone has had a turn.
- It doesn't say what makes a bird "free". Here a bird is free if it's on the edge, the others stay connected without it, and it can reach a warmer place downwind.
- It gives no heat model. This one is an illustration with plausible shapes, and isn't fitted to measurements of real penguins.

## Rules that must always hold
1. The number of birds never changes.
2. No two birds share a cell.
3. A bird leaves only if the others remain connected.
4. A bird walks only through empty cells, one cell at a time.
5. Each bird's inside, edge and walking ticks add up to the full run.
6. The bird that's sent is the coldest free one, and it's never sent to a colder place than it left.
7. The picture shows what happened: its birds and its chart agree with the run.
