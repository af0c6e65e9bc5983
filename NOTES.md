# Notes

## Open questions
SPEC.md is a brief, so the processor's details are ours. These choices would matter most to its
researchers.

- **What does an overflow give?** Here it gives an invalid result, which the report counts. Hardware
  might wrap or saturate, but a wrong wave height would then look valid.
- **Where do late inputs and full outputs come from?** Here they're in emulated time, so a run can
  be repeated: a sample may say when it arrives, and options set how fast the outputs are read.
- **Which result belongs to a row?** Here it's the first that the row can affect, so the delay is
  worked out and not declared. A route that's too long by mistake silently brings an earlier row.
  So does a `select` whose condition comes from a cell or an input, and picks the longer of two
  routes: the results come rows late, and the last ones never do. A configuration could instead
  declare each delay, or be refused when routes of different lengths meet without its saying so.
- **Which inputs are "required"?** Here it's every declared one, so the grid waits for a late sample
  even if no cell reads it, or a `select` passes it over. It could wait only for those it needs.
- **How many is "a few" words?** Here a cell has up to 16.

## Rules that must always hold
1. A value moves at most one cell in a cycle.
2. A result is valid only when all the operands that it needs are valid, and a valid result is
   never a number that wrapped around.
3. When an input is late or an output is full, the whole grid pauses, and nothing is lost or
   duplicated: I get one row of results for each row of samples, the same as with no pauses.
4. Apart from pauses, every result leaves exactly the reported delay after its row began.
5. A cell does what its binary word says, and a word that means nothing is refused.
6. A longer stream takes no more memory.

## Other rules
- Row 0 is on the north edge, and column 0 on the west edge.
- An unconfigured cell reads as invalid, and so does an edge with no input in that phase.
- A grid needs an input and an output, and an output that no input reaches is refused.
- Port names are unique. Two inputs may share a place only in different phases.
- A result can be read from its queue in the tick after it leaves, and its place is free in the
  tick that it's read.
- A tick that lacks both a sample and room counts as a pause for input.
- After the last row, the grid runs whole rotations on invalid inputs until the last results have
  left. Usage counts those cycles too. An empty stream runs none.
- A cell is routing when a `pass` moves a valid value, computing when another operation has its
  operands, and idle when it holds or lacks one. The `all` line includes unconfigured cells.
- A bad line ends the stream. The rows before it get their results, and there's no report.
- A read that fails stops the run at once, so the rows that are still in the grid get no results.
- Lines end with LF or CR LF, and the last needs neither. A configuration or a stream may begin with
  one byte-order mark, which is no part of its first line. A mark among the samples is a mistake.
- In a stream or a configuration, a comment is a mistake if anything but white space comes anywhere
  after a CR in it. That's reported ahead of any other mistake in the line, even its length, so
  long as it's within the part that fits.
- To keep memory fixed, a line of samples may have 65,536 bytes, and 64 more for each input.
- A run that would last over 10^18 ticks stops with an error.
