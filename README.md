# Reconfigurable arithmetic grid

`grid` shows the researchers behind a surf forecast how their wave model's inner loop would run on a
grid of arithmetic cells. You give it the loop as a file of formulas, and a stream of samples. It
lays the formulas out on the grid and runs the samples through it, in fixed memory however many
there are. It prints the results, how long they took to cross the grid, and how busy each cell was.

The grid is an invented processor. Each cell holds one integer, which is either valid or invalid. In
each **cycle**, a cell runs one of its **words**, which picks an operation and the neighbors that
supply it. Cells use their words in **rotation**, and one row of samples enters in each rotation.

## Running a wave model

Build the program from the project's top folder, where all of these examples run:

    stet build -o tmp/grid

These formulas take a line of points on the sea one time step forward. `now` is a point's height,
`before` is its height a step ago, and `now[-1]` and `now[1]` are its neighbors' heights.

    $ cat examples/wave.formulas
    # The step of the wave equation that wave.grid lays out by hand. 4096 is 1/4 to `scale`.

    input now before
    curve = now[-1] - 2*now + now[1]
    output next = 2*now - before + scale(curve, 4096)

The samples have a row for each point, and a column for each input: first `now`, and then `before`.
An `x` is a missing sample, and `580@20` is one that doesn't arrive until tick 20 of the grid's
clock.

    $ cat examples/swell.txt
    # A swell that's moving down the page, in millimeters: now, before. One sample is late, and one
    # is missing.
    0 0
    0 20
    100 230
    400 580@20
    700 640
    400 230
    100 x
    0 0
    0 0

A run prints its results to standard output, and a report to standard error, which this one saves.

    $ tmp/grid run --formulas examples/wave.formulas examples/swell.txt 2> tmp/report
    x
    5
    20
    220
    610
    570
    x
    25
    x

The results have a row for each row of samples, and a column for each output, which here is just
`next`. The first and last are invalid because those points lack a neighbor, and the seventh because
its `before` is missing. The late sample changes no result.

## Reading the report

The report begins with the run as a whole.

    $ head -n 5 tmp/report
    grid    5 x 9, with 29 cells configured
    rows    9, at 2 cycles each
    ticks   52, of which 38 ran a cycle
    paused  14 for input, 0 for output
    delay   20 cycles to next

- `grid` gives the grid's rows and columns of cells, and how many of those cells have words.
- `rows` counts the rows of samples, and the cycles from one row's entry to the next one's.
- `ticks` is how long the run took on the emulated clock. In each tick, the whole grid either runs a
  cycle or pauses. Here 18 cycles took in the rows, and the grid ran on for 20 to finish them.
- `paused` counts the other ticks, which waited for a late sample or for room in a full output.
- `delay` has a line for each output. It counts the cycles from the start of a row's rotation until
  that row's result leaves, so it doesn't include pauses.

Then each configured cell has a line, which begins with its row and column, and shows how it spent
the cycles that ran. These are the lines for row 1, and for the whole grid.

    $ grep -E '^(cell|1|all) ' tmp/report
    cell  computing  routing   idle  overflows
    1 0        0.0%    23.7%  76.3%          0
    1 1        0.0%    47.4%  52.6%          0
    1 2        0.0%    47.4%  52.6%          0
    1 3        0.0%    44.7%  55.3%          0
    1 4        0.0%    42.1%  57.9%          0
    1 5       18.4%    21.1%  60.5%          0
    1 6        0.0%    39.5%  60.5%          0
    1 7        0.0%    42.1%  57.9%          0
    1 8       15.8%    21.1%  63.2%          0
    all        2.6%    18.9%  78.4%          0

- A cell is `computing` when it calculates, compares or selects, with the operands that it needs.
- It's `routing` when it passes on a valid value.
- It's `idle` when it just holds its value, or lacks an operand.
- `overflows` counts the answers that didn't fit, and so were invalid. They count as computing.
- `all` takes in every cell, even those that aren't configured, which are always idle.

## Commands

- `grid run CONFIG [SAMPLES]` runs a **configuration**, which is a file that gives each cell its
  words. With `--formulas`, CONFIG is a file of formulas. If SAMPLES is `-` or is left out, it reads
  standard input. Its other options are described below.
- `grid layout FILE` prints the configuration that `run --formulas` would run. For the formulas
  above, it shows that cell 1 5 computes `curve`, and cell 1 8 computes `next`.
- `grid words CONFIG` checks a configuration, and lists each word's bits beside its meaning.

All of them exit with 1 for a mistake in formulas, a configuration or a stream. They exit with 2 for
a wrong option or a file that can't be read or written, which includes help that can't be printed.

## Formulas

A line is `input NAME...`, `NAME = FORMULA` or `output NAME = FORMULA`, and `#` begins a comment.
The grid's inputs and outputs, or **ports**, have those names, in that order. A name is an ASCII
letter and then any letters, digits and underscores, other than `input`, `output` and the seven
calls below. It's defined once, on an earlier line than any use, so there's no feedback. Each output
has to mention an input.

A formula has names, whole numbers up to 2147483647, parentheses, negation, `*`, `+` and `-`, and
calls of `scale`, `mac`, `min`, `max`, `abs`, `less` and `select`. Each operation in it is a
**step**, which gives just what its word would, as the table under [Configurations](#configurations)
shows. So `a*b + c` is invalid when `a*b` overflows, and `0*a` is when `a` is. `NAME[K]` is a name's
value K rows later, for K from −1000 to 1000. Inputs are invalid before the first row and after the
last, and other names are worked out from them there too.

A layout's rotation has two cycles. The values of a row enter on the west, and move east side by
side, a column in the first cycle. In the second, a cell computes, or takes a value from the north
or south. The top rows hold the constants that don't fit in a word, and a cell for each row that a
value is kept back. A comment such as `# computes curve` marks a named value's cell. A five-point
stencil on a sea 1000 points wide takes about 2,600 cells.

A file is refused as too large if it has over
- 5,000 operations, 1,000 levels of parentheses and negations, or 10,000,000 bytes;
- 1,000,000 cells (rows × columns) in its layout;
- 1,000,000 cycles in a delay, or 2 × 10^10 as rows × columns × delay; or
- 10^9 as (inputs + outputs) × its longest delay, where unused inputs count too.

These limits apply under 200 operations too, even if no offset is piled on another. So 115 outputs
like `mac(a[-1000], b[-1000], a[1000])`, on separate inputs, are refused for their cells.

## Streams and pauses

Each line has a sample for each input, in the order they were declared, and gives a line with a
result for each output. `x` is an invalid value, and `#` begins a comment. Lines end with LF or
CR LF, so a comment that goes on after a lone CR is a mistake, in all three kinds of file.

The clock is emulated, so a run has the same ticks every time. The whole grid pauses while
- a sample that's due hasn't arrived: `580@20` arrives in tick 20; or
- an output that's due is full: each holds `--queue` results, and gives up at most one in every
  `--read-every` ticks.

`--ticks` marks each result with the tick that it left in, so it can be piped into another grid.

A last line needs no line end and gets no warning, so a stream that's cut short can look complete.
Use `set -o pipefail` where you pipe grids, so that the pipeline fails if an earlier one does.

Don't change a file of samples during a run, since not every change is noticed.

## A periodic sea

Each time step of the wave formulas turns a point at each end into `x`, since it lacks a neighbor.
`run --ring N` joins the ends, for formulas and configurations alike. Those formulas look one row
each way, so N = 1 is enough:

    $ printf '0 0\n400 300\n800 700\n400 500\n-200 -100\n' > tmp/sea
    $ tmp/grid run --formulas --ring 1 examples/wave.formulas tmp/sea 2> tmp/report
    50
    500
    700
    250
    -100

Without `--ring`, the first and last would be `x`. With it, 50 steps lose no point:

    (
      for step in $(seq 50); do
        report=$(tmp/grid run --formulas --ring 1 examples/flux.formulas tmp/sea 2>&1 > tmp/next) ||
          { printf '%s\n' "$report" >&2; exit 1; }
        mv tmp/next tmp/sea || exit 1
      done
    )

examples/flux.formulas prints both columns of the next sea, as plain rows with no comments. If a
step fails, the loop shows the message and stops, with the sea as it was before that step. The
parentheses keep `exit` from closing your shell.

    input now before
    flux = scale(now[1] - now, 4096)
    output next = 2*now - before + flux - flux[-1]
    output previous = now

The loop uses this form because it keeps the total height. `scale` rounds halves up, and
wave.formulas rounds each point's change by itself, so it would raise this sea's total from 1400 to
2099 in 50 steps, and to 76768 in 500. Here each flux is rounded once, and what one point gains, the
next one loses. So if both columns begin with the same total and no value is invalid, it stays.

N is from 1 to 10000. The grid is given your last N rows, then all of yours, and then your first N.
With fewer than N, it goes round as often as it takes, and a stream with no rows gets none added.
An added row has no `@` marks, so it's never late. Beyond the added rows the inputs are invalid, so
an N that's too small still leaves an `x`.

Only your own rows' results are printed, but ticks, pauses, feedback and the report take in the
added rows too. Nothing runs until the stream has ended, and a bad line means no results at all.

Memory is still fixed, since a file is read twice. A pipe can't be, so its samples are kept, at 12
bytes each. Past a megabyte they go to a temporary file, which has no name and goes when the run
ends. It's made in a folder grid-spool, which is there for a moment in $TMPDIR, or else in /tmp. If
something else has that name, such as a file or another user's folder, the run exits with 2. Then
set TMPDIR, or give the samples as a file.

## Configurations

You can also configure a grid by hand, which is the only way to get feedback. examples/ has three
such grids: a step of the wave equation, breaking surf, and a buoy. This one shows the syntax:

    grid 1 2 period 2                           # rows, columns, and cycles in a rotation (1 to 16)
    input a west 0                              # a name, an edge, and a row or column along it
    input b west 0 phase 1
    output total east 0 phase 1
    cell 0 0 start 0: pass west; mul self west  # a row, a column, and words to use in rotation
    cell 0 1 start 0: 0x25400000; hold          # the bits of `add self west`

That one keeps a running total of `a * b`. Both cells need a `start`, since a total that meets one
invalid value stays invalid. A period is 1 and a phase is 0 unless you give them.

Each cell holds one value, which is invalid at first unless it has a `start`. In each cycle, every
cell runs its next word on the values from the cycle before. Its number of words has to divide the
period.

One row of samples enters in each rotation. A port acts as an edge cell's neighbor in one cycle of
the rotation, which is its `phase`. By default, an output's delay is the time that the shortest
route takes to bring it any sample of a row. Longer routes bring it earlier rows, with no warning,
since a stencil needs that. Every operand is a route, whatever the values are, except the one that a
`select` passes over when its condition is the word's own constant. If you mean a longer route,
declare the delay:

    output NAME SIDE INDEX [phase PHASE] [delay CYCLES]

The output's phase is then CYCLES modulo the period, and any `phase` has to agree. CYCLES can be
from the shortest delay in that phase up to 1000000. A longer delay lets a result use later rows.
After the last row the inputs are invalid, and the grid runs on until every row has its results.

A word has 32 bits, `0xOABCKKKK`: an operation, the sources of three operands, and a signed
constant. The sources are 1 `north`, 2 `east`, 3 `south`, 4 `west`, 5 `self` and 6, the constant.
Unused fields have to be 0. Write a word in hexadecimal, in binary (`0b…`) or as a mnemonic.

| O | Word | Result | O | Word | Result |
|-|-|-|-|-|-|
| 0 | `hold` | the cell's own value | 6 | `scale a b` | a × b / 16384, to the nearest, halves up |
| 1 | `pass a` | a | 7 | `min a b` | the smaller |
| 2 | `add a b` | a + b | 8 | `max a b` | the larger |
| 3 | `sub a b` | a − b | 9 | `abs a` | a without its sign |
| 4 | `mul a b` | a × b | a | `less a b` | 1 if a < b, or else 0 |
| 5 | `mac a b c` | a × b + c | b | `select a b c` | c if a is 0, or else b |

Numbers run from −2147483647 to 2147483647. A result is invalid if it's outside that range, or if an
operand that it needs is invalid. `select` doesn't need the operand that it passes over.

## What's proved

src/machine.stet defines the processor a cycle at a time: which word a cell runs, and which
neighbor, port or constant each source means. The emulator computes a block of 256 rotations at a
time, and is proved against that definition, for every grid, declared delay, stream and queue
setting.

- An operation's result is valid exactly when the operands that it needs are valid and the answer
  fits. A valid result is the true answer, and wouldn't change if a missing operand were supplied.
- A word means the same after it's encoded and decoded, and no two bit patterns mean the same word.
- Each row of samples gives one row of results, once and in order. Each result is the value that the
  definition has at that output, the output's delay after the row began.
- If an output declares a delay, that's the delay that it has.
- A value moves at most one cell in a cycle: a sample that's n cells away can't be seen in fewer
  than n cycles.
- Pauses change no result's value.
- A cycle runs in the first tick in which the samples that are due in it have arrived, and the
  outputs that are due in it have room. It waits for no other port.
- A result leaves in the cycle that's its output's delay after its row began. Only pauses make its
  tick any later, and the ticks that ran and paused add up to the clock.
- Results don't pile up, however long the stream is. Between rows, an output keeps at most one
  result for each rotation of the longest delay, plus an eighth as many again, plus one block's
  results.
- Computing a block allocates no memory.

These are proved for formulas:
- A step gives what its word would, even if it's shared or worked out beforehand.
- If a layout passes the check that's described below, then for every stream, row n of the results
  has the value that each output's steps give at row n, and is invalid just where they say.

These are proved for `--ring N`:
- The rows that are worked out for adding are the last N and the first N, going round as often as it
  takes. They have the same values as the rows that they copy, and are never late.
- At most N rows from each end are kept to work them out.
- If a bad line is reported, the grid has been given no rows.

The proofs begin once the configuration and the rows have been read, and end before the results are
printed. They're about runs that succeed. Where an output declares no delay, they use the one that
the program found.

They also rely on checks that are made in every run, and the program panics if one fails:
- Every layout is checked before it's printed or run. Its text is loaded as any configuration is,
  and each output is traced back to the inputs and compared with the formulas' steps.
- A library finds the feedback loops and the delays. So the program checks that each value is
  computed before it's read, and that each delay ends in its output's phase.
- Indexes and counters are checked as it runs.

## What's only tested

- **Reading.** Configurations, formulas and samples are read as this page describes, with their
  comments, line ends, byte-order marks and mistakes. A word's bits are laid out as in the table,
  and the steps are the formulas that you wrote, with the right precedence, names and offsets.
- **Laying out.** A layout is found and passes its check. It's compact and always the same, and has
  the right names and comments. A file that's too large is refused.
- **Delays.** An undeclared delay is the shortest route's, so no later row has a part in its
  results. An output is refused just when no input reaches it, or it declares a shorter delay.
- **Running.** A sound grid is accepted, and its run ends without a panic or an error. Each line's
  row is given to the emulator once, and each row of results is printed once.
- **The report.** It has the right cell usage, delays, and split of pauses between input and output.
- **Rings.** A ring sees each of your rows, gets them back unchanged from the temporary file or the
  second reading, gives them to the grid in order, and prints just their results. So it's tested,
  and not proved, that its results, ticks and report are those of rows that you add by hand.
- **The temporary folder.** Runs at once each print what they would alone, and leave no folder, even
  on a failing disk. A run clears up after one that was killed, and refuses another user's folder.
- **Memory and time.** The whole program's memory stays fixed over millions of rows, with or without
  a ring. The time to load a grid is in step with its size.
- **The examples.** Those in examples/ give the right results. The loop of 50 steps, and each
  command after a `$` on this page, are run just as they're shown.

On random grids, the tests also compare values, ticks, delays and usage with a plain model that runs
tick by tick. It shares no code with the emulator or the processor's definition, so it checks the
definition too. Random formulas are run with pauses, and compared with a plain evaluator.

`stet prove --thorough` checks the proofs, and `stet test --thorough --scripts` runs the tests. The
whole command's tests are in src/command/, by topic. The scripts in test/ try the built program, and
need Linux's /proc to measure its memory.

## Speed

On one core, examples/wave.grid runs about 14 million rows a second. A 32 × 32 grid takes about
0.4 ns for each cycle of a cell, or 4 ns inside a feedback loop. Memory is about 1.4 KB for each
configured cell in each phase. An output also needs at least 12 bytes for each rotation that its
results wait for the slowest output's, which adds up when there are thousands that are far apart.
Beside a delay of 1000000 at period 1, each output with a short delay takes about 16 MB. There's no
limit on that, and no warning.

With `--ring`, a long stream through wave.grid takes about half as long again. A ring's ends take
about 17 bytes × N for each input, or half that from a pipe: 170 MB for 1,000 inputs at N = 10000.

Laying out 200 operations and running 3,000 rows takes under a second, or up to 5 s if many of their
operands are hundreds of rows apart. The wide stencil takes 0.02 s, and fifty wave steps with it
take 7 s.

The grid runs on for its longest delay after the last row, so at the limits on formulas, even one
row can take up to about a minute, and 3.3 GB. The slowest that has been measured, with a million
cells and 50,000 ports, took 49 s. Beside their longest delay, thousands of numbers that don't fit
in a word took up to 38 s, and a million inputs took 14 s. A configuration that you write by hand
has no limit on cells × delay or ports × delay, and can take longer.
