// Works out a table's lines, some at a time. The choices here only decide the time and the memory,
// since each way gives the same line.
import parallel
import ./bernoulli { FailedCheck }
import ./evens { Evens }
import ./groups { Group, Member, max_member }
import ./indexes { Index, takes_work }
import ./recurrence
import ./remainders_for_mod { Congruence, UserPrime }
import ./tables { Form, Kind, Line, Table }

// This many lines come out before any has to wait for a group.
const first_lines = 16

// This many denominators or remainders are found at a time, and this many of a group's numbers.
const short_lines_at_once = 4_096
const numbers_at_once = 256

// A remainder's time grows with its prime, so the count at a time, times the prime, is within this.
// That's under a second's work for one core.
const max_remainder_work = 1 << 32

// The recurrence gets this far in a fraction of a second, so its lines can all be found at once.
const max_recurrence_index = 100_000

// A group's remainders take about two bytes for each of its members, times its last index.
const max_area = 400_000_000

// `ready` has the next lines that take work, from the last back.
pub type Lister { pub readonly table: Table, source: Source, ready: List<Line> }
  claim @source.kind() == @table.kind
  claim every line in @ready { @table.kind.is_right(line) }

// Each kind of table has its own methods, and keeps just what they need from one line to the next.
type Source = numbers(NumberSource) | denominators | remainders(RemainderSource)

spec fn Source.kind(self) -> Kind {
  match self {
    :numbers(source) => :numbers(source.form)
    :denominators => :denominators
    :remainders(source) => :remainders(source.prime)
  }
}

pub fn Lister.new(table: Table) -> Lister {
  claim result.table == table

  source: Source = match table.kind {
    :numbers(form) => :numbers(NumberSource { form, group: none })
    :denominators => :denominators
    :remainders(prime) => :remainders(RemainderSource { prime, congruence: none })
  }

  Lister { table, source, ready: [] }
}

// Whether the line for this index can be had with no wait.
pub fn Lister.is_ready(self, index: Index) -> Bool {
  not takes_work(index) or @ready.last()?.index == index
}

// Returns the line for one of the table's indexes. That's fastest if they're asked for in order.
pub fn Lister.line(edit self, index: Index) -> Line {
  require @table.first <= index <= @table.last
  claim @table == old @table
  claim if succeeds { result.index == index and @table.kind.is_right(result) }
  claim if fails FailedCheck(failure) { failure.index >= index }

  if not takes_work(index) { return @table.kind.line(index) }
  if not @is_ready(index) {
    @ready = @lines_from(index)
    @ready.reverse()
  }

  @ready.pop() else panic("the line is ready")
}

// Returns the line for this even index, and any later ones that are best worked out with it.
fn Lister.lines_from(edit self, index: Index) -> List<Line> {
  require index <= @table.last, takes_work(index)
  claim @table == old @table
  claim if succeeds { are_next(result, @table.kind, index) }
  claim if fails FailedCheck(failure) { failure.index >= index }

  evens = Evens(@table, index)
  match edit @source {
    :numbers(source) => source.lines(@table, evens)
    :denominators => denominator_lines(evens.first_items(short_lines_at_once))
    :remainders(source) => source.lines(evens)
  }
}

// Whether these lines start at this index, and are all right for this kind of table.
spec fn are_next(lines: [Line], kind: Kind, index: Int) -> Bool {
  lines.size > 0 and lines[0].index == index and every line in lines { kind.is_right(line) }
}

// Finds numbers in groups where that pays, and otherwise one at a time.
type NumberSource { form: Form, group: Group? }

fn NumberSource.lines(edit self, table: Table, evens: Evens) -> List<Line> {
  claim @form == old @form
  claim if succeeds { are_next(result, :numbers(@form), evens.first) }
  claim if fails FailedCheck(failure) { failure.index >= evens.first }

  if @group?.place_of(evens.first) is none {
    // There's only room for one group, so the old one goes first.
    @group = none
    @group = members_from(table, evens).map(members => Group(members))
  }

  group = @group else return [Kind.numbers(@form).line(evens.first)]
  group_lines(group, @form, evens.first)
}

fn group_lines(group: Group, form: Form, index: Index) -> List<Line> {
  claim if succeeds { are_next(result, :numbers(form), index) }
  claim if fails FailedCheck(failure) { failure.index >= index }

  from = group.place_of(index) else panic("the group has this index")
  var lines = List<Line>()
  for i, number in take group.numbers(from, min(from + numbers_at_once, group.members.size)) {
    invariant lines.size == i and every line in lines { Kind.numbers(form).is_right(line) }
    invariant if i > 0 { lines[0].index == index }

    lines.push(Line { index: group.members[from + i], value: :number(form, number) })
  }

  lines
}

// Returns the members of a group that starts at the first of these indexes, or none if one at a
// time is better.
fn members_from(table: Table, evens: Evens) -> List<Member>? {
  claim if result is some(members) { members.first() == evens.first }

  if evens.first < table.first + first_lines * table.step { return none }
  shared = first_group(try evens.up_to(max_member))
  members = List.filled_by(shared.size(), i => Member(shared.at(i)))

  // By measurement, a group takes less time than last/400 + 4 numbers of its last one's size.
  last = shared.last()
  if members.sum() >= last * (last / 400 + 4) { members } else { none }
}

// Each group pays for a series up to its last index, so they're laid out from the end of the table,
// where that costs most. Each number takes as many primes as the last, so none is under half of it.
fn first_group(evens: Evens) -> Evens {
  claim result.first == evens.first and result.limit <= evens.limit

  var found = evens
  loop {
    end = found.limit
    found = evens.up_to(max(end / 2, end - max_area / end * evens.gap)) else return found
  }
}

fn denominator_lines(evens: Evens) -> List<Line> {
  claim are_next(result, :denominators, evens.first)

  parallel.filled_by(evens.size(), i => {
    index = evens.at(i)
    Line { index, value: :denominator(bernoulli.denominator_alone(index)) }
  })
}

// Finds remainders by Euler's recurrence where that's faster, and otherwise by Voronoi's
// congruence. That's only set up once a line needs it, since it can take far longer than a whole
// table from the recurrence.
type RemainderSource { prime: UserPrime, congruence: Congruence? }
  claim if @congruence is some(congruence) { congruence.prime == @prime }

fn RemainderSource.lines(edit self, evens: Evens) -> List<Line> {
  claim @prime == old @prime and are_next(result, :remainders(@prime), evens.first)

  if for_recurrence(evens, @prime) is some(early) { return recurrence_lines(early, @prime) }

  if @congruence is none { @congruence = Congruence(@prime) }
  congruence = @congruence else panic("the congruence is set up")
  count = min(short_lines_at_once, max_remainder_work / @prime)
  congruence_lines(evens.first_items(count), congruence)
}

// Returns the first of these indexes, as many as the recurrence should give, or none if Voronoi's
// congruence is better.
fn for_recurrence(evens: Evens, prime: UserPrime) -> Evens? {
  claim if result is some(early) { early.first == evens.first and early.limit + 1 < prime }

  early = try evens.up_to(min(prime - 2, max_recurrence_index))

  // By measurement, they're the same work where size * prime is last^2 / 14. But the recurrence
  // only uses one core, so it has to do better than that.
  last = early.last()
  if early.size() * prime >= last * last / 4 { early } else { none }
}

fn recurrence_lines(evens: Evens, prime: UserPrime) -> List<Line> {
  require evens.limit + 1 < prime
  claim are_next(result, :remainders(prime), evens.first)

  found = recurrence.up_to(evens.last(), prime)
  List.filled_by(evens.size(), i => {
    index = evens.at(i)
    Line { index, value: :remainder(found[index / 2 - 1]) }
  })
}

fn congruence_lines(evens: Evens, congruence: Congruence) -> List<Line> {
  claim result.size == evens.size()
  claim every i, line in result {
    line.index == evens.first + i * evens.gap and Kind.remainders(congruence.prime).is_right(line)
  }

  parallel.filled_by(evens.size(), i => {
    index = evens.at(i)
    Line { index, value: :remainder(congruence.remainder(index)) }
  })
}
