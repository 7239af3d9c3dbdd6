// Lays out the forecast's tables, and reckons how much work it would be to fill them.
//
// The code falls into passages, each of which is set in one size and leads to one station. A
// station is an `enter`, a `leave`, the `accept`, or a fork whose edges lead to different stations.
// Every instruction has a row for each of its settings, and every station has a curve as well. A
// table has a lane for each `1 << shift` of the penalty that it has to cover.
import ./bytecode { Address, Code, Edge, Op, Scope, Setting }
import ./cells { Shift, block, max_shift }

// Where some tables are, in blocks, and the greatest penalty that they have to cover.
pub data Shelf { start: u32 = 0, blocks: u32 = 0, most: Int = 0 }

pub data Plan {
  station: Address,
  scope: Scope,
  rows: Shelf = Shelf {},
  curve: Shelf = Shelf {},
  // Whatever is chosen, this much is added to the word before the instruction, and to its last.
  lead: Size = 0,
  trail: Size = 0,
}

// There's a plan for each instruction. The work is in operations on blocks: so many at any shift,
// and so many more for the penalties at shift 0.
pub type Plans {
  pub readonly list: List<Plan> = [],
  fixed_work: F64 = 0.0,
  penalty_work: F64 = 0.0,
}

pub fn Plans.new(code: Code) -> Plans {
  var plans = Plans {}
  plans.list.reserve(code.ops.size)
  for at, op in code.ops { plans.add(Address(at), op, code) }
  plans
}

inline fn Plans.add(edit self, at: Address, op: Op, code: Code) {
  var plan = Plan { station: at, scope: op.scope }
  if op.action is not :accept {
    other = if op.action is :fork { op.other } else { op.next }
    (first, second) = (@list[op.next.to], @list[other.to])
    if op.action is :jump or op.action is :fork { plan.scope = first.scope }

    if op.action is :enter or op.action is :leave or first.station != second.station {
      plan.curve.most = max(@most_after(op.next), @most_after(other))

      // A passage is reckoned to vary by eight lines at most.
      ways = if op.action is :enter { 1 } else { Int(first.scope.count) * 2 }
      @add_work(ways * min(max(first.rows.most, second.rows.most) + 1, 8), plan.curve.most)
    } else {
      plan.station = first.station
      plan.rows.most = max(op.next.penalty + first.rows.most, other.penalty + second.rows.most)
      if not op.run.ends_word and not op.ends_line { plan.trail = min(first.lead, second.lead) }
    }
  }

  if op.run.is_empty() {
    plan.lead = plan.trail
  } else if op.run.is_joined {
    plan.lead = code.words.list[op.run.first].width
  }

  @add_work(Int(plan.scope.count) * (Int(op.run.end - op.run.first) + 1), plan.rows.most)
  @list.push(plan)
}

// The greatest penalty from an edge to the end of the code.
inline fn Plans.most_after(self, edge: Edge) -> Int {
  edge.penalty + @list[edge.to].rows.most + @list[@list[edge.to].station].curve.most
}

inline fn Plans.add_work(edit self, passes: Int, most: Int) {
  @fixed_work += F64(passes)
  @penalty_work += F64(passes) * F64(most / block)
}

// Returns the least shift at which filling the tables takes about this many operations on blocks.
pub fn Plans.shift_within(self, work: Int) -> Shift? {
  for shift in 0..=max_shift {
    if @fixed_work + @penalty_work / F64(1 << shift) <= F64(work) { return shift }
  }

  none
}

// Gives each table its place, and returns how many cells there are. A table may be read from a
// block before its start to one after its end, and a curve has those blocks to itself.
pub fn Plans.place(edit self, shift: Shift) -> Size {
  var end: u32 = 1
  for at in 0..@list.size {
    edit plan = @list[at]
    end += plan.rows.place(end, shift) * plan.scope.count
    if plan.station == at { end += plan.curve.place(end + 1, shift) + 2 }
  }

  (Int(end) + 1) * block
}

inline fn Shelf.place(edit self, start: u32, shift: Shift) -> u32 {
  (@start, @blocks) = (start, u32((@most >> shift) / block + 1))
  @blocks
}

// Where one table is among the cells.
pub data Span { start: Index, size: Index }
pub type Index = Int where 0 <= it < 1 << 40

pub inline fn Shelf.span(self, index: u32 = 0) -> Span {
  Span { start: Int(@start + index * @blocks) * block, size: Int(@blocks) * block }
}

pub inline fn Plan.row(self, setting: Setting) -> Span { @rows.span(setting - @scope.first) }
