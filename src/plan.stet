// Lays out the forecast's tables, and reckons how much work it would be to fill them.
//
// The code falls into passages, each of which is set in one size and leads to one station. A
// station is an `enter`, a `leave`, the `accept`, or a fork whose edges lead to different stations.
// Every instruction has a row for each of its settings, and every station has a curve for each
// context. A table has a lane for each `1 << shift` of the penalty that could be paid, up to a
// ceiling.
import ./bytecode { Address, Code, Edge, Op, Scope, Setting }
import ./cells { Shift, block, max_shift }
import ./nesting { Context, Nest }
import ./route { scope_at }

// Each lane of a table is for `1 << shift` of the penalty. If there's a ceiling, the lanes stop
// with the one that has that penalty, and say nothing of what paying more would gain.
pub data Scale { shift: Shift, ceiling: Size? = none }

// The first lane that's past the ceiling.
pub inline fn Scale.end_lane(self) -> Int? { ((try @ceiling) >> @shift) + 1 }

pub inline fn Scale.stops_short_of(self, penalty: Int) -> Bool {
  @end_lane() is some(end) and penalty >> @shift >= end
}

// Where some tables are, in blocks, and the greatest penalty that could be paid in them.
pub data Shelf { start: u32 = 0, blocks: u32 = 0, most: Size = 0 }

pub data Plan {
  station: Address,
  scope: Scope,
  rows: Shelf = Shelf {},
  curve: Shelf = Shelf {},
  curve_count: u32 = 0,
  is_leave: Bool = false,
  // Whatever is chosen, this much is added to the word before the instruction, and to its last.
  lead: Size = 0,
  trail: Size = 0,
}

// There's a plan for each instruction. The work is in operations on blocks: so many at any shift,
// and so many more for the penalties up to any ceiling at shift 0.
pub type Plans {
  pub readonly list: List<Plan> = [],
  fixed_work: F64 = 0.0,
  penalty_work: F64 = 0.0,
}

pub fn Plans.new(code: Code, ceiling: Size? = none) -> Plans {
  claim are_plans_for(result.list, code)

  var plans = Plans {}
  plans.list.reserve(code.ops.size)
  for at, op in code.ops { plans.add(Address(at), op, code, ceiling) }

  plans
}

inline fn Plans.add(edit self, at: Address, op: Op, code: Code, ceiling: Size?) {
  proved require at == @list.size and at < code.ops.size and op == code.ops[at]
  proved require every done in 0..Int(at) { is_planned(@list, code, done) }
  claim @list.size == at + 1 and @list[..at] == old @list and is_planned(@list, code, at)

  var plan = Plan { station: at, scope: op.scope, is_leave: op.action is :leave }
  if op.action is :accept {
    plan.curve_count = 1
  } else {
    other = if op.action is :fork { op.other } else { op.next }
    (first, second) = (@list[op.next.to], @list[other.to])
    if op.action is :jump or op.action is :fork { plan.scope = first.scope }

    // The forecast could be too high if the compiler wrote either of these.
    if first.scope != second.scope or (op.action is :jump and op.next.penalty > 0) {
      panic("a fork's edges lead to different settings, or a jump has a penalty")
    }

    if op.action is :enter or op.action is :leave or first.station != second.station {
      plan.curve.most = max(@most_after(op.next), @most_after(other))

      nest = code.nests[plan.scope.first]
      plan.curve_count = nest.contexts * if plan.is_leave { 1 } else { nest.base }

      // A passage is reckoned to vary by eight lines at most.
      settings = first.scope.count / code.nests[first.scope.first].base
      ways = Int(plan.curve_count) * if op.action is :enter { 1 } else { Int(settings) * 2 }
      @add_work(ways * min(max(first.rows.most, second.rows.most) + 1, 8), plan.curve.most, ceiling)
    } else {
      plan.station = first.station
      plan.rows.most = max(op.next.penalty + first.rows.most, other.penalty + second.rows.most)
      if not op.lets_line_end() { plan.trail = min(first.lead, second.lead) }
    }
  }

  if op.run.is_empty() {
    plan.lead = plan.trail
  } else if op.run.is_joined {
    plan.lead = code.words.list[op.run.first].width
    if op.run.end - op.run.first == 1 { plan.lead += plan.trail }
  }

  @add_work(Int(plan.scope.count) * (Int(op.run.end - op.run.first) + 1), plan.rows.most, ceiling)
  @list.push(plan)
}

// The greatest penalty from an edge to the end of the code.
inline fn Plans.most_after(self, edge: Edge) -> Int {
  edge.penalty + @list[edge.to].rows.most + @list[@list[edge.to].station].curve.most
}

inline fn Plans.add_work(edit self, passes: Int, most: Size, ceiling: Size?) {
  @fixed_work += F64(passes)
  @penalty_work += F64(passes) * F64(capped(most, ceiling) / block)
}

inline fn capped(penalty: Size, ceiling: Size?) -> Size { min(penalty, ceiling else penalty) }

// Returns the least shift at which filling the tables takes about this many operations on blocks.
pub fn Plans.shift_within(self, work: Int) -> Shift? {
  for shift in 0..=max_shift {
    if @fixed_work + @penalty_work / F64(1 << shift) <= F64(work) { return shift }
  }

  none
}

// Tables that the ceiling doesn't cut short can also tell when nothing fits.
pub fn Plans.scale(self, shift: Shift, ceiling: Size?, start: Address) -> Scale {
  is_cut_short = ceiling is some(penalty) and penalty < @most_after(Edge { to: start })
  if is_cut_short { Scale { shift, ceiling } } else { Scale { shift } }
}

// Gives each table its place, and returns how many cells there are. A table may be read from a
// block before its start to one after its end, and a curve has those blocks to itself.
pub fn Plans.place(edit self, scale: Scale) -> Size {
  claim are_placed(@list, scale, result)
  claim are_the_same_but_for_places(@list, old @list)

  var end: u32 = 1
  for at in 0..@list.size {
    invariant end >= 1 and are_placed(@list[..at], scale, (end + 1) * block)

    edit plan = @list[at]
    end += plan.rows.place(end, scale) * plan.scope.count
    if plan.station == at {
      end += (plan.curve.place(end + 1, scale) + 2) * plan.curve_count
    }
  }

  (Int(end) + 1) * block
}

inline fn Shelf.place(edit self, start: u32, scale: Scale) -> u32 {
  (@start, @blocks) = (start, u32(scale.last_lane(@most) / block + 1))
  @blocks
}

inline fn Scale.last_lane(self, most: Size) -> Int { capped(most, @ceiling) >> @shift }

// Where one table is among the cells.
pub data Span { start: Index, size: Index }
pub type Index = Int where 0 <= it < 1 << 40

pub inline fn Shelf.span(self, index: u32) -> Span {
  Span { start: Int(@start + index * @blocks) * block, size: Int(@blocks) * block }
}

pub inline fn Plan.row(self, setting: Setting) -> Span { @rows.span(setting - @scope.first) }

pub inline fn Plan.curve_span(self, index: u32) -> Span {
  require index < @curve_count
  claim result.start == @curve_start(index) and result.size == @curve.blocks * block

  Span {
    start: Int(@curve.start + index * (@curve.blocks + 2)) * block,
    size: Int(@curve.blocks) * block,
  }
}

// Which of a station's curves is for a branch in this nest and context. Once a part has been left,
// its own setting no longer matters.
pub inline fn Plan.curve_index(self, nest: Nest, context: Context) -> u32 {
  if @is_leave { context } else { nest.inside(context) }
}

// The rest is only for claims.

// Whether the longest tables have this lane, once they've been rounded up to whole blocks.
pub spec fn Scale.has_lane(self, lane: Int) -> Bool {
  if @end_lane() is some(end) { lane / block <= (end - 1) / block }
}

pub spec fn are_plans_for(plans: [Plan], code: Code) -> Bool {
  plans.size == code.ops.size and every at in 0..plans.size { is_planned(plans, code, at) }
}

// What the tables rely on of one instruction's plan.
pub spec fn is_planned(plans: [Plan], code: Code, at: Int) -> Bool {
  if not (0 <= at < plans.size and at < code.ops.size) { return false }

  (op, plan) = (code.ops[at], plans[at])
  plan.scope == scope_at(code, at)
    and plan.is_leave == (op.action is :leave)
    and plan.station <= at
    and plans[plan.station].station == plan.station
    and (plan.trail == 0 or (plan.station != at and not op.lets_line_end()))
    and (plan.lead == 0
      or if op.run.is_empty() {
        plan.lead == plan.trail
      } else {
        op.run.is_joined
          and op.run.first < code.words.list.size
          and plan.lead
            == code.words.list[op.run.first].width
              + if op.run.end - op.run.first == 1 { plan.trail } else { 0 }
      })
    and match op.action {
      :accept => plan.station == at and plan.curve.most == 0
      :jump => plan.station != at
        and allows_for(plans, at, op.next)
        and op.next.penalty == 0
        and plan.rows.most == plans[op.next.to].rows.most
      :fork => allows_for(plans, at, op.next)
        and allows_for(plans, at, op.other)
        and plans[op.other.to].scope == plan.scope
      :enter | :leave => plan.station == at and allows_for(plans, at, op.next)
      :call => true
    }
}

pub spec fn allows_for(plans: [Plan], at: Int, edge: Edge) -> Bool {
  if not (edge.to < at < plans.size and plans[edge.to].station <= edge.to) { return false }

  (plan, next) = (plans[at], plans[edge.to])
  if plan.station == at {
    plan.curve.most >= edge.penalty + next.rows.most + plans[next.station].curve.most
  } else {
    plan.station == next.station
      and plan.rows.most >= edge.penalty + next.rows.most
      and plan.trail <= next.lead
  }
}

// Whether each table has the lanes that the scale gives it, and its own cells, in the code's order.
pub spec fn are_placed(plans: [Plan], scale: Scale, cell_count: Int) -> Bool {
  every at in 0..plans.size {
    plans[at].is_placed(at, scale)
      and plans[at].end(at) + block <= cell_count
      and every earlier in 0..at { plans[earlier].end(earlier) <= plans[at].row_start(0) }
  }
}

pub spec fn Plan.is_placed(self, at: Int, scale: Scale) -> Bool {
  @rows.start >= 1
    and @rows.blocks == scale.last_lane(@rows.most) / block + 1
    and if @station == at {
      @curve.blocks == scale.last_lane(@curve.most) / block + 1
        and @curve.start * block == @row_start(@scope.count) + block
    }
}

pub spec fn Plan.row_start(self, index: Int) -> Int { (@rows.start + index * @rows.blocks) * block }

pub spec fn Plan.curve_start(self, index: Int) -> Int {
  (@curve.start + index * (@curve.blocks + 2)) * block
}

pub spec fn Plan.end(self, at: Int) -> Int {
  if @station == at { @curve_start(@curve_count) - block } else { @row_start(@scope.count) }
}

pub spec fn are_the_same_but_for_places(plans: [Plan], others: [Plan]) -> Bool {
  plans.size == others.size and every at in 0..plans.size {
    plans[at].station == others[at].station
      and plans[at].scope == others[at].scope
      and plans[at].is_leave == others[at].is_leave
      and plans[at].rows.most == others[at].rows.most
      and plans[at].curve.most == others[at].curve.most
      and plans[at].lead == others[at].lead
      and plans[at].trail == others[at].trail
  }
}

pub proof fn placing_keeps_the_plans(plans: [Plan], others: [Plan], code: Code) {
  require are_the_same_but_for_places(plans, others) and are_plans_for(others, code)

  claim are_plans_for(plans, code)
}
