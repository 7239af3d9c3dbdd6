// Why the search loses no route that fits, until it has found its first version.
//
// The idea is that some branch is always on its way to each goal, either running or waiting at no
// more than the goal's penalty. If that branch is dropped, one that led it takes the goal over.
part of machine

// To finish by a route, from some address below `below`, for no more than `penalty` in all.
spec data Goal { route: Route, below: Int, penalty: Int } where penalty < hopeless

spec fn Branch.progress(self) -> Progress {
  Progress { pen: @pen, open_width: @open_width, line_count: @output.line_count }
}

spec fn Branch.standing(self) -> Standing { @place().standing(@at, @progress(), @paid) }

// Whether the goal's route fits, for a branch that has just set its instruction's words.
spec fn Branch.finishes(self, goal: Goal, code: Code, grids: [Grid]) -> Bool {
  goal.route.fits_after(code, grids, @at, @setting, @progress())
    and goal.route.returns_to(code, @at, @setting, @outer)
    and @paid + goal.route.penalty(code, @at) <= goal.penalty
}

// The same, for one that's about to set them.
spec fn Branch.leads_to(self, goal: Goal, code: Code, grids: [Grid]) -> Bool {
  @at < goal.below
    and goal.route.fits(code, grids, @at, @setting, @progress())
    and goal.route.returns_to(code, @at, @setting, @outer)
    and @paid + goal.route.penalty(code, @at) <= goal.penalty
}

spec fn is_on_the_page(here: Progress, setting: Int, grids: [Grid]) -> Bool {
  if here.pen.is_ended() {
    every grid in grids { here.is_on(grid) }
  } else {
    0 <= setting < grids.size and here.is_on(grids[setting])
  }
}

spec fn Machine.is_valid(self, branch: Branch) -> Bool {
  is_on_the_page(branch.progress(), branch.setting, @grids)
    and @frames.holds(branch.stack, branch.outer)
    and branch.context == context_of(@code.nests, branch.outer)
}

// What holds between any two steps.
spec fn Machine.is_consistent(self) -> Bool {
  @code.is_well_formed()
    and (every grid in @grids { grid.gap_width == @code.words.gap_width })
    and (if @forecast is some(forecast) {
      identical(forecast.code(), @code) and forecast.grids() == @grids
    })
    and (every cost: Int {
      every branch: Branch {
        if @queue.has(cost, branch) { @is_valid(branch) }
      }
    })
    and every state: State {
      every arrival in @seen.at(state) {
        state.stack < @frames.lists.size
          and is_on_the_page(progress_of(state, arrival), state.setting, @grids)
          and (@has_version or op_at(@code, state.at).action is :fork)
      }
    }
}

spec fn progress_of(state: State, arrival: Arrival) -> Progress {
  Progress { pen: arrival.pen, open_width: state.open_width }
}

spec fn is_awaited(queue: Queue<Branch>, goal: Goal, code: Code, grids: [Grid]) -> Bool {
  any cost: Int {
    any branch: Branch {
      queue.has(cost, branch) and cost <= goal.penalty and branch.leads_to(goal, code, grids)
    }
  }
}

// Whether a goal no longer depends on the running branch.
spec fn Machine.is_safe(self, goal: Goal) -> Bool {
  @has_version or is_awaited(@queue, goal, @code, @grids)
}

// Whether the running branch is on its way to a goal.
spec fn Machine.carries(self, branch: Branch, goal: Goal) -> Bool {
  @queue.cost <= goal.penalty and branch.leads_to(goal, @code, @grids)
}

// The same, once it has set its instruction's words.
spec fn Machine.carries_on(self, branch: Branch, goal: Goal) -> Bool {
  @queue.cost <= goal.penalty and branch.at <= goal.below and branch.finishes(goal, @code, @grids)
}

// Whether a goal is one that a recorded branch could reach, so that others may be dropped for it.
spec fn Machine.owes(self, goal: Goal) -> Bool {
  any state: State {
    any arrival in @seen.at(state) {
      is_owed(goal, state, arrival, @queue.cost, @frames.lists, @code, @grids)
    }
  }
}

spec fn is_owed(
  goal: Goal,
  state: State,
  arrival: Arrival,
  cost: Int,
  stacks: [List<Setting>],
  code: Code,
  grids: [Grid],
) -> Bool {
  state.at == goal.below
    and cost <= goal.penalty
    and state.stack < stacks.size
    and goal.route.fits_after(code, grids, state.at, state.setting, progress_of(state, arrival))
    and goal.route.returns_to(code, state.at, state.setting, stacks[state.stack])
    and cost - state.unpaid + goal.route.penalty(code, state.at) <= goal.penalty
}

// Whether the search is of the same code as before, and at the same cost.
spec fn Machine.goes_on_from(self, before: Machine) -> Bool {
  @is_consistent()
    and identical(@code, before.code)
    and @grids == before.grids
    and @queue.cost == before.queue.cost
    and @steps >= before.steps
}

// Whether nothing that the goals depend on has changed.
spec fn Machine.has_the_branches_of(self, before: Machine) -> Bool {
  identical(@code, before.code)
    and @grids == before.grids
    and identical(@queue, before.queue)
    and identical(@seen, before.seen)
    and identical(@frames, before.frames)
    and @has_version == before.has_version
    and @steps >= before.steps
}

// Whether the forecast's targets will do for the branch's routes, if it doesn't aim again.
spec fn Machine.is_ready_for(self, branch: Branch) -> Bool {
  if @forecast is some(forecast) { forecast.is_ready(branch.standing()) }
}

// Whether it has been aimed for the routes of a branch that has just set its instruction's words.
spec fn Machine.foresees(self, branch: Branch) -> Bool {
  if @forecast is some(forecast) { forecast.is_aimed(branch.standing()) }
}

spec fn Machine.after_op(self, branch: Branch) -> Progress? {
  if branch.setting < @grids.size {
    branch.progress().after_op(@code, branch.at, @grids[branch.setting])
  } else {
    none
  }
}

spec fn Machine.is_aimed_at(self, branch: Branch) -> Bool {
  @is_ready_for(branch) and not (@forecast is some(forecast) and forecast.needs_aim(branch.at))
}

// Whether one that arrived in a branch's state leads it.
spec fn Machine.is_ahead(self, arrival: Arrival, branch: Branch) -> Bool {
  branch.setting < @grids.size
    and Progress { pen: arrival.pen, open_width: branch.open_width }.leads(
      branch.progress(),
      @grids[branch.setting],
    )
}

// Whether a goal is to finish all of the code.
spec fn Machine.is_whole(self, goal: Goal) -> Bool {
  goal.below > @code.start.to and goal.route.is_version(@code, @grids, goal.penalty)
}

spec fn Machine.can_set(self, branch: Branch, run: Run) -> Bool {
  branch.setting < @grids.size
    and branch.progress().is_on(@grids[branch.setting])
    and @grids[branch.setting].gap_width == @code.words.gap_width
    and @code.words.has(run)
    and not run.is_empty()
}

spec fn Branch.is_moved_from(self, before: Branch) -> Bool {
  @at == before.at
    and @paid == before.paid
    and @setting == before.setting
    and @stack == before.stack
    and @outer == before.outer
    and @context == before.context
}

// The forecast allows for the routes that keep to a branch's context, and its goals' routes do.
proof fn goals_keep_to_the_context(machine: Machine, branch: Branch) {
  require machine.is_valid(branch)

  claim every route: Route {
    if route.returns_to(machine.code, branch.at, branch.setting, branch.outer) {
      route.keeps_to(machine.code, branch.at, branch.setting, branch.context)
    }
  } by {
    a_route_that_returns_keeps_to_its_context(
      route, machine.code, branch.at, branch.setting, branch.outer,
    )
  }
}

// One that arrived earlier and leads a branch can reach that branch's goals, for no more.
proof fn a_leader_takes_over(
  machine: Machine,
  branch: Branch,
  state: State,
  arrival: Arrival,
  goal: Goal,
) {
  require machine.is_valid(branch) and machine.carries_on(branch, goal)
  require machine.seen.at(state).has(arrival) and machine.is_ahead(arrival, branch)
  require state.at == branch.at and state.setting == branch.setting and state.stack == branch.stack
  require state.open_width == branch.open_width and state.unpaid == machine.queue.cost - branch.paid

  claim machine.owes(Goal { ..goal, below: branch.at })

  (code, grids) = (machine.code, machine.grids)
  a_lead_lasts(
    goal.route,
    code,
    grids,
    branch.at,
    branch.setting,
    progress_of(state, arrival),
    branch.progress(),
  )
}

// Says what's known of the goals in terms of the routes alone.
proof fn no_route_is_missed(machine: Machine, versions: [Version]) {
  spec limit = if versions.size > 0 { versions[0].penalty } else { hopeless }

  require every goal: Goal {
    if machine.is_whole(goal) { limit <= goal.penalty }
  }

  claim not has_version_within(machine.code, machine.grids, limit - 1)

  prove every route: Route { not route.is_version(machine.code, machine.grids, limit - 1) } by {
    prove not machine.is_whole(Goal { route, below: machine.code.start.to + 1, penalty: limit - 1 })
  }
}
