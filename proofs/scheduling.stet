// Why an explanation gets finished, and stays small. A check's parts are made before it is, and no
// pair of nodes is opened, or given a check to work on, more than once.

part of explaining

type Made = Map<Parting, Size>

pub spec fn Pair.is_apart(self, history: History) -> Bool {
  @passer < history.block_of.size
    and @failer < history.block_of.size
    and history.block_of[@passer] != history.block_of[@failer]
}

// How many ways there are to pick a passer and a different failer.
pub spec fn pair_count(node_count: Int) -> Int { node_count * (node_count - 1) }

spec fn is_made(pair: Pair, made: Made, history: History) -> Bool {
  any parting, _ in made { is_parting(parting, pair, history) }
}

// The task will see to it that the pair has a check.
spec fn covers<Label: Key + Copy + Owned>(task: Task<Label>, pair: Pair, history: History) -> Bool {
  match task {
    :start(started) => started == pair
    :finish(parting, _) => is_parting(parting, pair, history)
  }
}

// The pair will have a check once the tasks from this position on are done.
spec fn is_due<Label: Key + Copy + Owned>(
  pair: Pair,
  tasks: [Task<Label>],
  from: Int,
  made: Made,
  history: History,
) -> Bool {
  is_made(pair, made, history)
    or any at, task in tasks { at >= from and covers(task, pair, history) }
}

// The task is for nodes that parted before this round.
spec fn is_before<Label: Key + Copy + Owned>(
  task: Task<Label>,
  round: Int,
  history: History,
) -> Bool {
  match task {
    :start(pair) => round >= 1 and every later: Size {
      later < round - 1 or not history.are_together(later, pair.passer, pair.failer)
    }
    :finish(parting, _) => parting.round < round
  }
}

// Each plan waits below the tasks for its pairs, which all parted in earlier rounds.
spec fn is_orderly<Label: Key + Copy + Owned>(
  tasks: [Task<Label>],
  made: Made,
  history: History,
) -> Bool {
  every at, task in tasks {
    match task {
      :start(pair) => pair.is_apart(history)
      :finish(parting, plan) => (every pair in plan.pairs {
        pair.is_apart(history) and is_due(pair, tasks, at + 1, made, history)
      }) and every above, other in tasks { above <= at or is_before(other, parting.round, history) }
    }
  }
}

// The pairs are all different, and each has a check or a plan for one.
spec fn are_opened<Label: Key + Copy + Owned>(
  opened: [Pair],
  tasks: [Task<Label>],
  made: Made,
  history: History,
) -> Bool {
  opened.all_distinct(pair => pair) and every pair in opened {
    pair.is_apart(history)
      and (is_made(pair, made, history)
        or any task in tasks { task is :finish(_, _) and covers(task, pair, history) })
  }
}

// What `schedule` does.
spec fn is_scheduled<Label: Key + Copy + Owned>(
  tasks: [Task<Label>],
  rest: [Task<Label>],
  parting: Parting,
  plan: Plan<Label>,
) -> Bool {
  tasks.size > rest.size
    and rest.is_prefix_of(tasks)
    and tasks[rest.size] == :finish(parting, plan)
    and (every at, task in tasks {
      at <= rest.size or (task is :start(pair) and plan.pairs.has(pair))
    })
    and every pair in plan.pairs {
      any at, task in tasks { at > rest.size and task == :start(pair) }
    }
}

proof fn opened_are_few(opened: [Pair], history: History) {
  require opened.all_distinct(pair => pair), every pair in opened { pair.is_apart(history) }

  claim opened.size <= pair_count(history.block_of.size)

  // The failer is counted among the nodes other than the passer.
  others = history.block_of.size - 1
  pigeonhole_in_range(
    opened,
    pair => pair.passer * others + pair.failer - Int(pair.failer > pair.passer),
    0,
    pair_count(history.block_of.size),
  )
}

proof fn is_opened_once<Label: Key + Copy + Owned>(
  rest: [Task<Label>],
  task: Task<Label>,
  pair: Pair,
  parting: Parting,
  made: Made,
  opened: [Pair],
  history: History,
) {
  require task == :start(pair),
    is_orderly(rest + [task], made, history),
    are_opened(opened, rest + [task], made, history)
  require is_parting(parting, pair, history), not is_made(pair, made, history)

  claim not opened.has(pair)

  plans_are_later(rest, pair, parting, made, history)
}

// The plans that are waiting for a pair are for later rounds than its own.
proof fn plans_are_later<Label: Key + Copy + Owned>(
  rest: [Task<Label>],
  pair: Pair,
  parting: Parting,
  made: Made,
  history: History,
) {
  require is_orderly(rest + [:start(pair)], made, history), is_parting(parting, pair, history)

  claim every below in rest {
    if below is :finish(other, _) { parting.round < other.round }
  }

  spec queued = rest + [:start(pair)]
  prove every at, below in rest {
    if below is :finish(other, _) { parting.round < other.round }
  } by {
    if below is :finish(other, _) {
      prove queued[at] == below and queued[rest.size] == :start(pair)
      prove not history.are_together(other.round - 1, pair.passer, pair.failer)
    }
  }
}

proof fn parts_are_made<Label: Key + Copy + Owned>(
  rest: [Task<Label>],
  parting: Parting,
  plan: Plan<Label>,
  made: Made,
  history: History,
) {
  require is_orderly(rest + [:finish(parting, plan)], made, history)

  claim every pair in plan.pairs { pair.is_apart(history) and is_made(pair, made, history) }
}

// A task can leave the stack once its parting has a check.
proof fn retiring_is_orderly<Label: Key + Copy + Owned>(
  rest: [Task<Label>],
  task: Task<Label>,
  parting: Parting,
  before: Made,
  after: Made,
  opened: [Pair],
  history: History,
  outermost: Pair,
) {
  require is_orderly(rest + [task], before, history),
    are_opened(opened, rest + [task], before, history)
  require is_due(outermost, rest + [task], 0, before, history)
  require after.has(parting), every other, _ in before { after.has(other) }
  require match task {
    :start(pair) => is_parting(parting, pair, history)
    :finish(finished, _) => finished == parting
  }

  claim is_orderly(rest, after, history) and are_opened(opened, rest, after, history)
  claim is_due(outermost, rest, 0, after, history)
}

// A plan and its pairs take the place of the task that started it.
proof fn planning_is_orderly<Label: Key + Copy + Owned>(
  rest: [Task<Label>],
  tasks: [Task<Label>],
  pair: Pair,
  parting: Parting,
  plan: Plan<Label>,
  made: Made,
  opened: [Pair],
  history: History,
  outermost: Pair,
) {
  spec queued = rest + [:start(pair)]

  require is_orderly(queued, made, history), are_opened(opened, queued, made, history)
  require is_due(outermost, queued, 0, made, history), is_scheduled(tasks, rest, parting, plan)
  require is_parting(parting, pair, history), parting.round > 0, not opened.has(pair)
  require every inner in plan.pairs {
    inner.is_apart(history)
      and not history.are_together(parting.round - 1, inner.passer, inner.failer)
  }

  require history.is_valid()

  claim is_orderly(tasks, made, history) and are_opened(opened + [pair], tasks, made, history)
  claim is_due(outermost, tasks, 0, made, history)

  plans_are_later(rest, pair, parting, made, history)
  prove every inner in plan.pairs {
    is_before(Task<Label>.start(inner), parting.round, history)
  } by {
    spec _parted = history.parting_round(inner.passer, inner.failer)
  }
}
