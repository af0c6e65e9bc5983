# Reconfigurable arithmetic grid

`grid` emulates an invented processor: a grid of cells that rotate through binary configuration
words, and pass integers with validity bits to their neighbors. It runs a configuration over a
stream of any length in fixed memory, and prints the results, their delay and each cell's usage.

    stet build -o tmp/grid
    tmp/grid run examples/wave.grid examples/swell.txt
    tmp/grid run examples/wave.grid examples/swell.txt --queue 1 --read-every 5 --ticks
    tmp/grid words examples/wave.grid
    tmp/grid layout examples/wave.formulas
    tmp/grid run --formulas examples/wave.formulas examples/swell.txt

`run` prints results to standard output and its report to standard error. `words` lists each word's
bits beside its meaning. `layout` prints a configuration that computes a file of formulas, and
`run --formulas` runs that one. All exit with 1 for a mistake in formulas, a configuration or a
stream, and with 2 for a wrong option or a file that can't be read or written, which includes help that
can't be printed.

    $ printf '1000 24576 5000\n1000 24576 1000\n1000 16384 x\n' | tmp/grid run examples/breaking.grid
    1500 0
    780 1
    x x
    grid    2 x 2, with 4 cells configured
    rows    3, at 1 cycle each
    ticks   5, of which 5 ran a cycle
    paused  0 for input, 0 for output
    delay   2 cycles to surf
    delay   2 cycles to breaks

    cell  computing  routing   idle  overflows
    0 0       60.0%     0.0%  40.0%          0
    0 1       40.0%     0.0%  60.0%          0
    1 0       40.0%     0.0%  60.0%          0
    1 1       40.0%     0.0%  60.0%          0
    all       45.0%     0.0%  55.0%          0

examples/ has a step of the wave equation, by hand and as formulas in two forms, breaking surf, and
a buoy that needs feedback.

## Configurations

    grid 1 2 period 2                           # rows, columns, and cycles in a rotation (1 to 16)
    input a west 0                              # a name, an edge, and a row or column along it
    input b west 0 phase 1
    output total east 0 phase 1
    cell 0 0 start 0: pass west; mul self west  # a row, a column, and words to use in rotation
    cell 0 1 start 0: 0x25400000; hold          # the bits of `add self west`

That one keeps a running total of `a * b`. Both cells need a `start`, since a total that meets one
invalid value stays invalid. A period is 1 and a phase is 0 unless you give them.

Each cell holds one value, which is invalid at first unless it has a `start`. In each cycle, every
cell runs its next word on the values from the cycle before. Its number of words has to divide the
period.

One row of samples enters in each rotation. A port acts as an edge cell's neighbor in one cycle of
the rotation, which is its `phase`. An output's **delay** is the number of cycles from the start of
a row's rotation until the row's result leaves. By default, that's when the shortest route brings it
any sample of that row, so longer routes bring it earlier rows. Every operand is a route, whatever
the values are, except the one that a `select` passes over when its condition is the word's own
constant. If you mean a longer route, declare the delay:

    output NAME SIDE INDEX [phase PHASE] [delay CYCLES]

The output's phase is then CYCLES modulo the period, and any `phase` has to agree. CYCLES can be
from the shortest delay in that phase up to 1000000. A longer delay lets a result use later rows.
After the last row the inputs are invalid, and the grid runs on until every row has its results.

A word has 32 bits, `0xOABCKKKK`: an operation, the sources of three operands, and a signed
constant. The sources are 1 `north`, 2 `east`, 3 `south`, 4 `west`, 5 `self` and 6, the constant.
Unused fields have to be 0. Write a word in hexadecimal, in binary (`0b…`) or as a mnemonic.

| O | Word | Result | O | Word | Result |
|-|-|-|-|-|-|
| 0 | `hold` | the cell's own value | 6 | `scale a b` | a × b / 16384, to the nearest, halves up |
| 1 | `pass a` | a | 7 | `min a b` | the smaller |
| 2 | `add a b` | a + b | 8 | `max a b` | the larger |
| 3 | `sub a b` | a − b | 9 | `abs a` | a without its sign |
| 4 | `mul a b` | a × b | a | `less a b` | 1 if a < b, or else 0 |
| 5 | `mac a b c` | a × b + c | b | `select a b c` | c if a is 0, or else b |

Numbers run from −2147483647 to 2147483647. A result is invalid if it's outside that range, or if an
operand that it needs is invalid. `select` doesn't need the operand that it passes over.

## Formulas

    input now before
    curve = now[-1] - 2*now + now[1]
    output next = 2*now - before + scale(curve, 4096)

A line is `input NAME...`, `NAME = FORMULA` or `output NAME = FORMULA`, and `#` begins a comment.
The ports have those names, in that order. A name is an ASCII letter and then any letters, digits
and underscores, other than `input`, `output` and the operations below. It's defined once, on an
earlier line than any use, so there's no feedback. Each output has to mention an input.

A formula has names, whole numbers up to 2147483647, parentheses, negation, `*`, `+` and `-`, and
calls of `scale`, `mac`, `min`, `max`, `abs`, `less` and `select`. Each step gives just what its
word would, so `a*b + c` is invalid when `a*b` overflows, and `0*a` is when `a` is. `NAME[K]` is a
name's value K rows later, for K from −1000 to 1000. Inputs are invalid before the first row and
after the last, and other names are worked out from them there too.

A layout has period 2. The values of a row enter on the west, and move east side by side, a column
in each rotation. In its other phase, a cell computes, or takes a value from the north or south.
The top rows hold the constants that don't fit in a word, and a cell for each row that a value is
kept back. A comment such as `# computes curve` marks a named value's cell. The formulas above take
5 × 9 cells, and a five-point stencil on a sea 1000 points wide takes about 2,600.

A file is refused as too large if it has over
- 5,000 operations, 1,000 levels of parentheses and negations, or 10,000,000 bytes;
- 1,000,000 cells (rows × columns) in its layout;
- 1,000,000 cycles in a delay, or 2 × 10^10 as rows × columns × delay; or
- 10^9 as (inputs + outputs) × its longest delay, where unused inputs count too.

These limits apply under 200 operations too, even if no offset is piled on another. So 115 outputs
like `mac(a[-1000], b[-1000], a[1000])`, on separate inputs, are refused for their cells.

## Streams and pauses

Each line has a sample for each input, in the order they were declared, and gives a line with a
result for each output. `x` is an invalid value, and `#` begins a comment. Lines end with LF or
CR LF, so a comment that goes on after a lone CR is a mistake, here and in a configuration.

In each **tick** of the emulated clock, the whole grid either runs a cycle or pauses. It pauses while
- a sample that's due hasn't arrived: `580@20` arrives in tick 20; or
- an output that's due is full: each holds `--queue` results, and gives up at most one in every
  `--read-every` ticks.

`--ticks` marks each result with the tick that it left in, so it can be piped into another grid.

A last line needs no line end and gets no warning, so a stream that's cut short can look complete.
Use `set -o pipefail` where you pipe grids, so that the pipeline fails if an earlier one does.

Don't change a file of samples during a run, since not every change is noticed.

## A periodic sea

Each step of the wave formulas turns a point at each end into `x`, since it lacks a neighbor.
`run --ring N` joins the ends, for formulas and configurations alike. These formulas look one row
each way, so N = 1 is enough:

    $ printf '0 0\n400 300\n800 700\n400 500\n-200 -100\n' > tmp/sea
    $ tmp/grid run --formulas --ring 1 examples/wave.formulas tmp/sea 2> tmp/report
    50
    500
    700
    250
    -100

Without `--ring`, the first and last would be `x`. With it, 50 steps lose no point:

    (
      for step in $(seq 50); do
        report=$(tmp/grid run --formulas --ring 1 examples/flux.formulas tmp/sea 2>&1 > tmp/next) ||
          { printf '%s\n' "$report" >&2; exit 1; }
        mv tmp/next tmp/sea || exit 1
      done
    )

examples/flux.formulas prints both columns of the next sea, as plain rows with no comments. If a
step fails, the loop shows the message and stops, with the sea as it was before that step. The
parentheses keep `exit` from closing your shell.

    input now before
    flux = scale(now[1] - now, 4096)
    output next = 2*now - before + flux - flux[-1]
    output previous = now

The loop uses this form because it keeps the total height. `scale` rounds halves up, and
wave.formulas rounds each point's change by itself, so it would raise this sea's total from 1400 to
2099 in 50 steps, and to 76768 in 500. Here each flux is rounded once, and what one point gains, the
next one loses. So if both columns begin with the same total and no value is invalid, it stays.

N is from 1 to 10000. The grid is given your last N rows, then all of yours, and then your first N.
With fewer than N, it goes round as often as it takes, and a stream with no rows gets none added.
An added row has no `@` marks, so it's never late. Beyond the added rows the inputs are invalid, so
an N that's too small still leaves an `x`.

Only your own rows' results are printed, but ticks, pauses, feedback and the report take in the
added rows too. Nothing runs until the stream has ended, and a bad line means no results at all.

Memory is still fixed, since a file is read twice. A pipe can't be, so its samples are kept, at 12
bytes each. Past a megabyte they go to a temporary file, which has no name and goes when the run
ends. It's made in a folder grid-spool, which is there for a moment in $TMPDIR, or else in /tmp. If
something else has that name, such as a file or another user's folder, the run exits with 2. Then
set TMPDIR, or give the samples as a file.

## What's proved

src/machine.stet defines the processor a cycle at a time: which word a cell runs, and which
neighbor, port or constant each source means. The emulator computes a block of 256 rotations at a
time, and is proved against that definition, for every grid, declared delay, stream and queue
setting.

- An operation's result is valid exactly when the operands that it needs are valid and the answer
  fits. A valid result is the true answer, and wouldn't change if a missing operand were supplied.
- A word means the same after it's encoded and decoded, and no two bit patterns mean the same word.
- Each row of samples gives one row of results, once and in order. Each result is the value that the
  definition has at that output, the output's delay after the row began.
- If an output declares a delay, that's the delay that it has.
- A value moves at most one cell in a cycle: a sample that's n cells away can't be seen in fewer
  than n cycles.
- Pauses change no result's value.
- A cycle runs in the first tick in which the samples that are due in it have arrived, and the
  outputs that are due in it have room. It waits for no other port.
- A result leaves in the cycle that's its output's delay after its row began. Only pauses make its
  tick any later, and the ticks that ran and paused add up to the clock.
- Results don't pile up, however long the stream is. Between rows, an output keeps at most one result
  for each rotation of the longest delay, plus an eighth as many again, plus one block's results.
- Computing a block allocates no memory.

With `--ring N`:
- The rows that are worked out for adding are the last N and the first N, going round as often as it
  takes. They have the same values as the rows that they copy, and are never late.
- At most N rows from each end are kept to work them out.
- If a bad line is reported, the grid has been given no rows.

The rest of a ring is only tested: that it sees each of your rows, that they come back unchanged
from the temporary file or the second reading, that the grid gets every row in order, and that just
your own results are printed. So it isn't proved that a ring gives the same results as rows that you
add by hand.

The proofs begin once the configuration and the rows have been read, and end before the results are
printed. Where an output declares no delay, they use the one that the program found, and don't show
that it's the shortest. They're about runs that succeed: that a sound grid is accepted, and that its
run ends without a panic or an error, is only tested.

## What's checked at run time

A library finds the feedback loops and the delays. So when a configuration is loaded, the program
checks what the proofs need of them: that each value is computed before it's read, and that each
delay ends in its output's phase. It panics if not. Indexes and counters are checked as it runs.

Every layout is checked before it's printed or run. Its text is loaded as any configuration is, and
src/audit.stet traces each output back to the inputs, and compares it with the formulas' steps. The
program panics if they differ. A step is one operation of a formula, such as an addition. The check
itself is proved: if a layout passes, then for every stream, row n of the results has each output's
value at row n, and is invalid just where the steps say. It's also proved that a step gives what its
word would, even if it's shared or worked out beforehand. That the steps are the formulas that you
wrote, with the right names and offsets, is only tested.

## What's only tested

- That an undeclared delay is the shortest route, so that no later row has a part in its results;
  and that an output is refused just when no input reaches it, or it declares a shorter delay.
- Cell usage, and the report, with its delays and its split of pauses between input and output.
- Reading configurations and lines of samples, with their comments, line ends and byte-order marks,
  and that a word's bits are laid out as in the table above.
- That each line's row is given to the emulator once, and that each row of results is handed to the
  printer once, and printed.
- Fixed memory for the whole program. test/long_stream.py measures it on ten million rows.
  test/fixed_memory.py does on two million each for feedback, period 16, outputs that are far apart,
  `--ticks`, and the shallowest and deepest queues. test/long_delay.py does on eight million with
  the longest delay, and times them. All three need Linux's /proc.
- That a ring's results, ticks and report are those of rows added by hand, on random grids, from a
  file and a pipe. test/ring.py measures its memory on four million rows, with /proc too. It also
  tries its temporary file, several runs at once, and a file that changes.
- That runs at once each print what they would alone, and leave no temporary folder, and that
  another user's is refused. src/spool.tests simulates races, a failing disk and a kill.
- That the time to load a grid is in step with its size (test/large_grids.py).
- Reading formulas, with their precedence, offsets and mistakes.
- That a layout is found and passes its check, is compact and always the same, and has the right
  names and comments. test/large_formulas.py times large files, and ones that are too large.
- The examples, and the loop of 50 steps, which test/readme_loop.py runs just as it's shown above.

Values, ticks, delays and usage are also compared with a plain version that runs tick by tick
(src/model.tests). It shares no code with the emulator or the definition, so it checks the
definition too. The random grids are up to 12 × 12, and run up to 600 rows in blocks of 256.
Random formulas are run with pauses, and compared with a plain evaluator
(src/random_formulas.tests).

## Speed

On one core, examples/wave.grid runs about 14 million rows a second. A 32 × 32 grid takes about
0.4 ns for each cycle of a cell, or 4 ns inside a feedback loop. Memory is about 1.4 KB for each
configured cell in each phase. An output also needs at least 12 bytes for each rotation that its
results wait for the slowest output's, which adds up when there are thousands that are far apart.
Beside a delay of 1000000 at period 1, each output with a short delay takes about 16 MB. There's no
limit on that, and no warning.

With `--ring`, a long stream through wave.grid takes about half as long again. A ring's ends take
about 17 bytes × N for each input, or half that from a pipe: 170 MB for 1,000 inputs at N = 10000.

Laying out 200 operations and running 3,000 rows takes under a second, or up to 5 s if many of their
operands are hundreds of rows apart. The wide stencil takes 0.02 s, and fifty wave steps with it
take 7 s.

The grid runs on for its longest delay after the last row, so at the limits on formulas, even one
row can take up to about a minute, and 3.3 GB. The slowest that has been measured, with a million
cells and 50,000 ports, took 49 s. Beside their longest delay, thousands of numbers that don't fit
in a word took up to 38 s, and a million inputs took 14 s. A configuration that you write by hand
has no limit on cells × delay or ports × delay, and can take longer.
