# Notes

## Open questions
None. SPEC.md leaves the keyboard, the penalties and the breeding to the builder.

## Rules that must always hold
1. Every letter has exactly one way to be typed, and no way of typing gives two letters.
2. A score is a whole number, and is exactly what I'd get by counting stroke by stroke. No pair is
   missed or charged twice where two blocks meet.
3. The best layout never gets worse from one generation to the next.
4. The keyboard that's drawn is the winner, and the score and the words beside it are its own.
5. The same writing, options and seed give me the same keyboard again.
