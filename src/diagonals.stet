// Adds up signed powers modulo a prime, by laying its cycles out in a grid.
//
// A number's weight is its power x^e. A step to the right halves the number. A step down is a run
// of 1 + 1/e halvings, where 1/e is taken modulo the cycle's length, so its effect on the weight is
// that of a step to the right and one more halving. That's the grid that `strips` needs.
//
// If 3 divides both e and p - 1, then x, w * x and w^2 * x have the same weight, where w is a cube
// root of 1. The grid then has one number for each such triple, and a third of the size. What
// counts there is whether x is below -w * x, and the signed sum of that is -B(e + 1)/(e + 1).
import ./cycles { Cycles }
import ./grids { Grid, Move, Moves, max_height }
import ./modular { Modulus, Word }
import ./rows { lanes }
import ./strips { Pass, Strips }
import ./tiling { Rectangle }

// A result that's left as a fraction, so that several divisions can be made as one.
pub data Ratio { above: Word, below: Word }

// Each cycle is cut into `blocks` blocks of columns, so that the blocks fill all the lanes.
type Plan { cycles: Cycles, step: Word, blocks: Word, layout: [Rectangle; 2] }

// For one rectangle of the layout, the move across a block, and what its whole width does to a
// weight.
type Part { next_block: Move, width_ratio: Word }

pub fn has_triples(prime: u32, exponent: u32) -> Bool { prime % 3 == 1 and exponent % 3 == 0 }

// Returns B(e + 1)/(e + 1) modulo each prime, or none if the prime has no grid. Each exponent has
// to be odd, and each prime suitable. The primes are set up together, since powers are slow alone.
pub fn quotients(primes: [u32], exponents: [u32]) -> List<Ratio?> {
  require exponents.size == primes.size

  class_sizes =
    List.filled_by(primes.size, i => u32(if has_triples(primes[i], exponents[i]) { 6 } else { 2 }))
  all_cycles = cycles.find(primes, class_sizes)
  plans = List.filled_by(primes.size, i => plan(primes[i], exponents[i], all_cycles[i]))

  halves = primes.map(prime => prime / 2 + 1)
  ratios = rows.powers(primes, halves, exponents)
  generators = all_cycles.map(found => u32(found.generator))
  generator_weights = rows.powers(primes, generators, exponents)
  thirds = List.filled_by(primes.size, i => if class_sizes[i] == 6 { primes[i] / 3 } else { 0 })
  cube_roots = rows.powers(primes, generators, thirds)
  downs = moves(primes, halves, ratios, column(plans, p => p.step))
  var next_blocks = List<List<Move>>(), width_ratios = List<List<u32>>()
  for side in 0..2 {
    next_blocks.push(moves(primes, halves, ratios, column(plans, p => p.block_width(side))))
    width_ratios.push(rows.powers(primes, ratios, column(plans, p => p.layout[side].width)))
  }

  var scratch = Strips(), sums = List<Ratio?>()
  for i, planned in plans {
    if planned is some(p) and ratios[i] != 1 and downs[i].weight != 1 {
      modulus = Modulus(primes[i])
      grid = Grid(modulus, rule(modulus, cube_roots[i], ratios[i], downs[i]), ratios[i], downs[i])
      next_cycle = Move { number: p.cycles.generator, weight: generator_weights[i] }
      parts = [
        Part { next_block: next_blocks[0][i], width_ratio: width_ratios[0][i] },
        Part { next_block: next_blocks[1][i], width_ratio: width_ratios[1][i] },
      ]

      sums.push(quotient(grid, p.signed_sum(edit scratch, grid, next_cycle, parts)))
    } else {
      sums.push(none)
    }
  }

  sums
}

// `root` is 1 where there are no triples. Where there are, the cycles only close up to a cube root
// of 1, so a step down may be off by one.
fn rule(modulus: Modulus, root: Word, ratio: Word, down: Move) -> grids.Rule {
  if root == 1 { return :odd }

  partner = modulus.negate(root)
  doubled = modulus.add(down.weight, down.weight)
  if doubled == ratio { return :below(partner) }
  :twisted(partner, if modulus.multiply(doubled, root) == ratio { root } else { partner - 1 })
}

// Voronoi's congruence divides the sum over the odd numbers by 2^(e + 1) - 1, or 2/ratio - 1.
fn quotient(grid: Grid, sum: Ratio) -> Ratio {
  modulus = grid.modulus
  if grid.rule is not :odd { return Ratio { ..sum, above: modulus.negate(sum.above) } }
  Ratio {
    above: modulus.multiply(sum.above, grid.ratio),
    below: modulus.multiply(sum.below, modulus.subtract(2, grid.ratio)),
  }
}

inline fn column(plans: [Plan?], item: fn(Plan) -> Word) -> List<u32> {
  plans.map(planned => if planned is some(p) { u32(item(p)) } else { 0 })
}

// Returns the effect of a number of halvings, for each prime.
fn moves(primes: [u32], halves: [u32], ratios: [u32], counts: [u32]) -> List<Move> {
  (numbers, weights) = (rows.powers(primes, halves, counts), rows.powers(primes, ratios, counts))
  List.filled_by(primes.size, i => Move { number: numbers[i], weight: weights[i] })
}

fn plan(prime: Word, exponent: Word, found: Cycles) -> Plan? {
  if prime >= grids.prime_limit { return none }

  // Taking twice the length makes sure of the weight's sign.
  step = 1 + try inverse(exponent, 2 * found.length)
  blocks = max(lanes >> found.count.trailing_zeros(), 1)
  passes = found.count * blocks / lanes
  layout = tiling.rectangles(found.length, step % found.length, part => cost(part, blocks, passes))
  Plan { cycles: found, step, blocks, layout }
}

// About how long a rectangle takes, counted in rows of a strip.
inline fn cost(part: Rectangle, blocks: Word, passes: Word) -> Int {
  if part.width == 0 { return part.height }

  pieces = part.height.ceil_div(max_height)
  words = ((part.width - 1) >> (6 + blocks.trailing_zeros())) + 1
  passes * ((part.height + 18 * pieces) * words + 80 * pieces) + part.height
}

// Returns 1/number modulo `modulus`, if there is one.
fn inverse(number: Word, modulus: Word) -> Word? {
  var a = u32(modulus), b = u32(number), x = 0, y = 1
  while b > 1 { (a, b, x, y) = (b, a % b, y, x - Int(a / b) * y) }
  if b == 0 { none } else if y < 0 { y + modulus } else { y }
}

fn Plan.block_width(self, side: Int) -> Word {
  (@layout[side].width + @blocks - 1) >> @blocks.trailing_zeros()
}

// The numbers that count have a plus and the others a minus, so this takes all of the weights from
// twice those that count. A rectangle's weights are a geometric series each way.
simd fn Plan.signed_sum(
  self,
  edit scratch: Strips,
  grid: Grid,
  next_cycle: Move,
  parts: [Part; 2],
) -> Ratio {
  modulus = grid.modulus
  scratch.tables.fill(grid, min(max(@layout[0].height, @layout[1].height), max_height))

  var counted = 0, all = 0, top = grids.no_move
  for side, part in parts {
    first_weight = top.weight
    passes = if @layout[side].width > 0 { @cycles.count * @blocks / lanes } else { 0 }
    var pass = @first_pass(modulus, side, part, next_cycle)
    for done in 0..@layout[side].height by max_height {
      pass.height = min(@layout[side].height - done, max_height)
      var start = top
      for _ in 0..passes {
        counted += scratch.sum(grid, pass, start)
        start = start.then(pass.moves.next, modulus)
      }

      top = top.then(scratch.tables.rows_down(pass.height), modulus)
    }

    all += modulus.multiply(
      modulus.subtract(top.weight, first_weight),
      modulus.subtract(part.width_ratio, 1),
    )
  }

  // `strips` starts each row a word after its corner.
  var corners: Word = 0
  for _ in 0..@cycles.count {
    corners = modulus.reduce(corners * next_cycle.weight + grid.word_ratio)
  }

  below = modulus.multiply(modulus.subtract(grid.ratio, 1), modulus.subtract(grid.down.weight, 1))
  twice_counted = modulus.multiply(modulus.reduce(2 * counted), below)
  Ratio {
    above: modulus.subtract(twice_counted, modulus.multiply(modulus.reduce(all), corners)),
    below,
  }
}

// Returns a rectangle's blocks in the first few cycles, as many as fill the lanes.
inline fn Plan.first_pass(self, modulus: Modulus, side: Int, part: Part, next_cycle: Move) -> Pass {
  (width, block_width) = (@layout[side].width, @block_width(side))
  var widths = [0; lanes]
  for k in 0..lanes {
    widths[k] = min(width - (k & (@blocks - 1)) * block_width, block_width)
  }

  Pass { height: 0, moves: Moves(modulus, part.next_block, @blocks, next_cycle), widths }
}
