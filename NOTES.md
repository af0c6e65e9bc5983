# Notes

## Open questions
SPEC.md is a brief, so the processor's details are ours. These choices would matter most to its
researchers.

- **What does an overflow give?** Here it gives an invalid result, which the report counts. Hardware
  might wrap or saturate, but a wrong wave height would then look valid.
- **Where do late inputs and full outputs come from?** Here they're in emulated time, so a run can
  be repeated: a sample may say when it arrives, and options set how fast the outputs are read.
- **How many is "a few" words?** Here a cell has up to 16.

## Rules that must always hold
1. A value moves at most one cell in a cycle.
2. A result is valid only when all the operands that it needs are valid, and a valid result is
   never a number that wrapped around.
3. When an input is late or an output is full, the whole grid pauses, and nothing is lost or
   duplicated: I get one row of results for each row of samples, the same as with no pauses.
4. Apart from pauses, every result leaves exactly the reported delay after its row began.
5. A cell does what its binary word says, and a word that means nothing is refused.
6. A longer stream takes no more memory.
