// Why `expand`'s one queue gives the same order as the rounds of `Call.expansion`.
part of routing

spec fn steps_for(targets: [Target], is_deferred: Bool, tie_group: Size?) -> [Step] {
  targets.map(target => Step { target, is_deferred, tie_group })
}

// The progress once these steps are done, if they're all that's left of a round.
spec fn Call.run(self, steps: [Step], before: Progress) -> Progress {
  step = steps.first() else return before
  if step.is_deferred {
    @run(steps[1..], Progress { ..before, next_round: before.next_round + [step.target] })
  } else {
    @run(steps[1..], @visit([step.target], step.tie_group, before))
  }
}

// The queue has the steps that are left of this round, and then the targets of the next.
spec data Plan { steps: List<Step>, progress: Progress }

spec fn Plan.queue(self) -> [Step] { @steps + steps_for(@progress.next_round, false, none) }

spec fn Call.outcome(self, plan: Plan) -> [Found] { @finish(@run(plan.steps, plan.progress)) }

// Starts the next round, if this one is over.
spec fn Plan.refilled(self) -> Plan {
  if not @steps.is_empty() { return self }
  Plan {
    steps: steps_for(@progress.next_round, false, none),
    progress: Progress { ..@progress, next_round: [] },
  }
}

spec fn Call.after_step(self, plan: Plan) -> Plan {
  step = plan.steps.first() else return plan
  (rest, before) = (plan.steps[1..], plan.progress)
  if step.is_deferred {
    return Plan {
      steps: rest,
      progress: Progress { ..before, next_round: before.next_round + [step.target] },
    }
  }

  match step.target {
    :template(template) => Plan {
      steps: rest,
      progress: Progress {
        ..before,
        found: before.found + [Found { template, tie_group: step.tie_group }],
      },
    }
    :name(position) => {
      if before.is_expanded.get(position) != false { return Plan { steps: rest, progress: before } }
      entry = @directory.entries.get(position) else return Plan { steps: rest, progress: before }
      Plan {
        steps: steps_for(@choices(entry), false, @tie_group_under(position, step.tie_group))
          + (steps_for(entry.fallbacks(@now), true, none) + rest),
        progress: before.with_expanded(position),
      }
    }
  }
}

// The arguments of one `Call.visit`.
spec data Visit { targets: List<Target>, tie_group: Size?, before: Progress }

// The visit to a target's members, if it's a name that's still to be expanded. A proof about
// `Call.visit` follows it there, and then on to the later targets.
spec fn Call.inner_visit(self, target: Target, tie_group: Size?, before: Progress) -> Visit? {
  :name(position) = target else return none
  if before.is_expanded.get(position) != false { return none }
  entry = @directory.entries.get(position) else return none
  Visit {
    targets: @choices(entry),
    tie_group: @tie_group_under(position, tie_group),
    before: before.with_expanded(position),
  }
}

proof fn visit_first(call: Call, targets: [Target], tie_group: Size?, before: Progress) {
  require not targets.is_empty()
  claim call.visit(targets, tie_group, before)
    == call.visit(targets[1..], tie_group, call.visit([targets[0]], tie_group, before))
}

proof fn run_first_choices(
  call: Call,
  targets: [Target],
  tie_group: Size?,
  rest: [Step],
  before: Progress,
) {
  decreases targets.size
  claim call.run(steps_for(targets, false, tie_group) + rest, before)
    == call.run(rest, call.visit(targets, tie_group, before))

  if not targets.is_empty() {
    visit_first(call, targets, tie_group, before)
    run_first_choices(
      call,
      targets[1..],
      tie_group,
      rest,
      call.visit([targets[0]], tie_group, before),
    )
    prove (steps_for(targets, false, tie_group) + rest)[1..]
      == steps_for(targets[1..], false, tie_group) + rest
  }
}

proof fn run_fallbacks(call: Call, targets: [Target], rest: [Step], before: Progress) {
  decreases targets.size
  claim call.run(steps_for(targets, true, none) + rest, before)
    == call.run(rest, Progress { ..before, next_round: before.next_round + targets })

  if not targets.is_empty() {
    run_fallbacks(call, targets[1..], rest, Progress {
      ..before,
      next_round: before.next_round + [targets[0]],
    })
  }
}

proof fn refill_keeps_outcome(call: Call, plan: Plan) {
  claim call.outcome(plan.refilled()) == call.outcome(plan)

  run_first_choices(call, plan.progress.next_round, none, [], Progress {
    ..plan.progress,
    next_round: [],
  })
}

proof fn step_keeps_outcome(call: Call, plan: Plan) {
  claim call.outcome(call.after_step(plan)) == call.outcome(plan)

  if plan.steps.first() is some(Step { target: :name(position), is_deferred: false, tie_group })
      and plan.progress.is_expanded.get(position) == false
      and call.directory.entries.get(position) is some(entry) {
    marked = call.after_step(plan).progress
    (first, fallbacks) = (call.choices(entry), entry.fallbacks(call.now))
    inner = call.tie_group_under(position, tie_group)
    run_first_choices(
      call,
      first,
      inner,
      steps_for(fallbacks, true, none) + plan.steps[1..],
      marked,
    )
    run_fallbacks(call, fallbacks, plan.steps[1..], call.visit(first, inner, marked))
  }
}
