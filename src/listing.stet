// Works out a table's lines, some at a time. The choices here only decide the time and the memory,
// since each way gives the same line.
import parallel
import ./bernoulli { FailedCheck }
import ./evens { Evens }
import ./groups { Group, Member, max_member }
import ./indexes { Index, takes_work }
import ./recurrence
import ./remainders_for_mod { Congruence, UserPrime }
import ./tables { Kind, Line, Table }

// This many lines come out before any has to wait for a group.
const first_lines = 16

// This many denominators or remainders are found at a time, and this many of a group's numbers.
const short_lines_at_once = 4_096
const numbers_at_once = 256

// A remainder's time grows with its prime, so the count at a time, times the prime, is within this.
// That's under a second's work for one core.
const max_remainder_work = 1 << 32

// The recurrence gets this far in a fraction of a second, so its lines can all be found at once.
const max_recurrence_index = 100_000

// A group's remainders take about two bytes for each of its members, times its last index.
const max_area = 400_000_000

// `ready` has the next lines that take work, from the last back. `congruence` is only set up once a
// line needs it, since that can take far longer than a whole table from the recurrence.
pub type Lister {
  pub readonly table: Table,
  ready: List<Line>,
  group: Group?,
  congruence: Congruence?,
}
  claim every line in @ready { @table.kind.is_right(line) }
  claim if @congruence is some(congruence) { @table.kind == :remainders(congruence.prime) }

pub fn Lister.new(table: Table) -> Lister {
  claim result.table == table

  Lister { table, ready: [], group: none, congruence: none }
}

// Whether the line for this index can be had with no wait.
pub fn Lister.is_ready(self, index: Index) -> Bool {
  not takes_work(index) or @ready.last()?.index == index
}

// Returns the line for one of the table's indexes. That's fastest if they're asked for in order.
pub fn Lister.line(edit self, index: Index) -> Line {
  require @table.first <= index <= @table.last
  claim @table == old @table
  claim if succeeds { result.index == index and @table.kind.is_right(result) }
  claim if fails FailedCheck(failure) { failure.index >= index }

  if not takes_work(index) { return @table.kind.line(index) }
  if not @is_ready(index) {
    @ready = @lines_from(index)
    @ready.reverse()
  }

  @ready.pop() else panic("the line is ready")
}

// Returns the line for this even index, and any later ones that are best worked out with it.
fn Lister.lines_from(edit self, index: Index) -> List<Line> {
  require index <= @table.last, takes_work(index)
  claim @table == old @table
  claim if succeeds {
    result.first()?.index == index and every line in result { @table.kind.is_right(line) }
  }

  claim if fails FailedCheck(failure) { failure.index >= index }

  evens = Evens(@table, index)
  if @table.kind is :denominators {
    return denominator_lines(evens.first_items(short_lines_at_once))
  }

  if @table.kind is :remainders(prime) {
    if for_recurrence(evens, prime) is some(early) { return recurrence_lines(early, prime) }

    if @congruence is none { @congruence = Congruence(prime) }
    congruence = @congruence else panic("the congruence is set up")
    count = min(short_lines_at_once, max_remainder_work / prime)
    return congruence_lines(evens.first_items(count), congruence)
  }

  :numbers(form) = @table.kind else panic("the other kinds have returned")
  if @group?.place_of(index) is none {
    // There's only room for one group, so the old one goes first.
    @group = none
    @group = members_from(@table, evens).map(members => Group(members))
  }

  group = @group else return [@table.kind.line(index)]
  from = group.place_of(index) else panic("the group has this index")
  var lines = List<Line>()
  for i, number in take group.numbers(from, min(from + numbers_at_once, group.members.size)) {
    invariant lines.size == i and every line in lines { @table.kind.is_right(line) }
    invariant if i > 0 { lines[0].index == index }

    lines.push(Line { index: group.members[from + i], value: :number(form, number) })
  }

  lines
}

// Whether these are right lines of this kind, and the first is for the first of these indexes.
spec fn are_next(lines: [Line], kind: Kind, evens: Evens) -> Bool {
  lines.size > 0 and lines[0].index == evens.first and every line in lines { kind.is_right(line) }
}

fn denominator_lines(evens: Evens) -> List<Line> {
  claim are_next(result, :denominators, evens)

  parallel.filled_by(evens.size(), i => {
    index = evens.at(i)
    Line { index, value: :denominator(bernoulli.denominator_alone(index)) }
  })
}

fn congruence_lines(evens: Evens, congruence: Congruence) -> List<Line> {
  claim result.size == evens.size()
  claim every i, line in result {
    line.index == evens.at(i) and Kind.remainders(congruence.prime).is_right(line)
  }

  parallel.filled_by(evens.size(), i => {
    index = evens.at(i)
    Line { index, value: :remainder(congruence.remainder(index)) }
  })
}

fn recurrence_lines(evens: Evens, prime: UserPrime) -> List<Line> {
  require evens.limit + 1 < prime
  claim are_next(result, :remainders(prime), evens)

  found = recurrence.up_to(evens.last(), prime)
  List.filled_by(evens.size(), i => {
    index = evens.at(i)
    Line { index, value: :remainder(found[index / 2 - 1]) }
  })
}

// Returns the first of these indexes, as many as the recurrence should give, or none if Voronoi's
// congruence is better.
fn for_recurrence(evens: Evens, prime: UserPrime) -> Evens? {
  claim if result is some(early) { early.first == evens.first and early.limit + 1 < prime }

  early = try evens.up_to(min(prime - 2, max_recurrence_index))

  // By measurement, they're the same work where size * prime is last^2 / 14. But the recurrence
  // only uses one core, so it has to do better than that.
  last = early.last()
  if early.size() * prime >= last * last / 4 { early } else { none }
}

// Returns the members of a group that starts at the first of these indexes, or none if one at a
// time is better.
fn members_from(table: Table, evens: Evens) -> List<Member>? {
  claim if result is some(members) { members.first() == evens.first }

  if evens.first < table.first + first_lines * table.step { return none }
  shared = first_group(try evens.up_to(max_member))
  members = List.filled_by(shared.size(), i => Member(shared.at(i)))

  // By measurement, a group takes less time than last/400 + 4 numbers of its last one's size.
  last = shared.last()
  if members.sum() >= last * (last / 400 + 4) { members } else { none }
}

// Each group pays for a series up to its last index, so they're laid out from the end of the table,
// where that costs most. Each number takes as many primes as the last, so none is under half of it.
fn first_group(evens: Evens) -> Evens {
  claim result.first == evens.first and result.limit <= evens.limit

  var found = evens
  loop {
    end = found.limit
    found = evens.up_to(max(end / 2, end - max_area / end * evens.gap)) else return found
  }
}
