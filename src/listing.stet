// Works out a table's lines, some at a time. The choices here only decide the time and the memory,
// since each way gives the same line.
import parallel
import ./bernoulli { FailedCheck }
import ./groups { Group, Member, max_member }
import ./indexes { EvenIndex, Index, takes_work }
import ./recurrence
import ./remainders_for_mod { Congruence, UserPrime }
import ./tables { Line, Table }

// This many lines come out before any has to wait for a group.
const first_lines = 16

// This many denominators or remainders are found at a time, and this many of a group's numbers.
const short_lines_at_once = 4_096
const numbers_at_once = 256

// A remainder's time grows with its prime, so the count at a time, times the prime, is within this.
// That's under a second's work for one core.
const max_remainder_work = 1 << 32

// The recurrence gets this far in a fraction of a second, so its lines can all be found at once.
const max_recurrence_index = 100_000

// A group's remainders take about two bytes for each of its members, times its last index.
const max_area = 400_000_000

// `ready` has the next lines that take work, from the last back. `congruence` is only set up once a
// line needs it, since that can take far longer than a whole table from the recurrence.
pub type Lister {
  pub readonly table: Table,
  ready: List<Line>,
  group: Group?,
  congruence: Congruence?,
}
  claim every line in @ready { @table.kind.is_right(line) }
  claim if @congruence is some(congruence) { @table.kind == :remainders(congruence.prime) }

pub fn Lister.new(table: Table) -> Lister {
  claim result.table == table

  Lister { table, ready: [], group: none, congruence: none }
}

// Whether the line for this index can be had with no wait.
pub fn Lister.is_ready(self, index: Index) -> Bool {
  not takes_work(index) or @ready.last()?.index == index
}

// Returns the line for one of the table's indexes. That's fastest if they're asked for in order.
pub fn Lister.line(edit self, index: Index) -> Line {
  require @table.first <= index <= @table.last
  claim @table == old @table
  claim if succeeds { result.index == index and @table.kind.is_right(result) }
  claim if fails FailedCheck(failure) { failure.index >= index }

  if not takes_work(index) { return @table.kind.line(index) }
  if not @is_ready(index) {
    @ready = @lines_from(index)
    @ready.reverse()
  }

  @ready.pop() else panic("the line is ready")
}

// Returns the line for this even index, and any later ones that are best worked out with it.
fn Lister.lines_from(edit self, index: Index) -> List<Line> {
  require index <= @table.last, takes_work(index)
  claim @table == old @table
  claim if succeeds {
    result.first()?.index == index and every line in result { @table.kind.is_right(line) }
  }

  claim if fails FailedCheck(failure) { failure.index >= index }

  count = min((@table.last - index) / gap(@table) + 1, short_lines_at_once)
  if @table.kind is :denominators {
    return parallel.filled_by(count, i => denominator_line(index + i * gap(@table)))
  }

  if @table.kind is :remainders(prime) {
    if recurrence_end(@table, prime, index) is some(last) {
      return recurrence_lines(@table, prime, index, last)
    }

    if @congruence is none { @congruence = Congruence(prime) }
    congruence = @congruence else panic("the congruence is set up")
    return remainder_lines(@table, congruence, index, min(count, max_remainder_work / prime))
  }

  :numbers(form) = @table.kind else panic("the other kinds have returned")
  if @group?.place_of(index) is none {
    // There's only room for one group, so the old one goes first.
    @group = none
    @group = members_from(@table, index).map(members => Group(members))
  }

  group = @group else return [@table.kind.line(index)]
  from = group.place_of(index) else panic("the group has this index")
  var lines = List<Line>()
  for i, number in take group.numbers(from, min(from + numbers_at_once, group.members.size)) {
    invariant lines.size == i and every line in lines { @table.kind.is_right(line) }
    invariant if i > 0 { lines[0].index == index }

    lines.push(Line { index: group.members[from + i], value: :number(form, number) })
  }

  lines
}

fn denominator_line(index: Index) -> Line {
  Line { index, value: :denominator(bernoulli.denominator_alone(index)) }
}

fn remainder_lines(
  table: Table,
  congruence: Congruence,
  first: EvenIndex,
  count: Size,
) -> List<Line> {
  proved require table.kind == :remainders(congruence.prime)
  claim result.size == count
  claim every i, line in result {
    line.index == first + i * gap(table) and table.kind.is_right(line)
  }

  parallel.filled_by(count, i => {
    index = first + i * gap(table)
    Line { index, value: :remainder(congruence.remainder(index)) }
  })
}

fn recurrence_lines(
  table: Table,
  prime: UserPrime,
  first: EvenIndex,
  last: EvenIndex,
) -> List<Line> {
  require first <= last, last + 1 < prime
  proved require table.kind == :remainders(prime)
  claim result.first()?.index == first and every line in result { table.kind.is_right(line) }

  found = recurrence.up_to(last, prime)
  List.filled_by((last - first) / gap(table) + 1, i => {
    index = first + i * gap(table)
    Line { index, value: :remainder(found[index / 2 - 1]) }
  })
}

// Returns the last index that the recurrence should give, from this even one on, or none if
// Voronoi's congruence is better.
fn recurrence_end(table: Table, prime: UserPrime, index: EvenIndex) -> EvenIndex? {
  claim if result is some(last) { index <= last and last + 1 < prime }

  end = min(table.last, min(prime - 2, max_recurrence_index))
  if index > end { return none }

  count = (end - index) / gap(table) + 1
  last = index + (count - 1) * gap(table)

  // By measurement, they're the same work where count * prime is last^2 / 14. But the recurrence
  // only uses one core, so it has to do better than that.
  if count * prime >= last * last / 4 { last } else { none }
}

// The distance from one even index in the table to the next.
fn gap(table: Table) -> Int {
  if table.step % 2 == 0 { table.step } else { 2 * table.step }
}

// Returns the members of a group that starts at this even index, or none if one at a time is
// better.
fn members_from(table: Table, index: Index) -> List<Member>? {
  require index <= table.last, takes_work(index)
  claim if result is some(members) { members.first() == index }

  if index > max_member or index < table.first + first_lines * table.step { return none }

  count = (group_end(table, index) - index) / gap(table) + 1
  members = List.filled_by(count, i => Member(index + i * gap(table)))

  // By measurement, a group takes less time than last/400 + 4 numbers of its last one's size.
  last = members[count - 1]
  if members.sum() >= last * (last / 400 + 4) { members } else { none }
}

// Each group pays for a series up to its last index, so they're laid out from the end of the table,
// where that costs most. Each number takes as many primes as the last, so none is under half of it.
fn group_end(table: Table, index: Member) -> Int {
  require index <= table.last
  claim index <= result <= min(table.last, max_member)

  var end = min(table.last, max_member)
  loop {
    earlier = max(end / 2, end - max_area / end * gap(table))
    if earlier < index { return end }
    end = earlier
  }
}
