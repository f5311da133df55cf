// The plain model's rules for drafts: which steps no longer fit, and who has to be named. Like the
// rest of the model, it shares no code or types with the console.
import ./plant { Job, Plant, enough, most }
import ./wording { typed }

// A job in a draft, what was recorded when it was drafted, and the home if `connect` drafted it.
// `removed` has the parts that orders have removed since.
data Plan { job: Job, seen: Frozen<Plant>, home: Text?, removed: List<Text> = [] }

// The recorded network, and each technician's draft.
pub type Model { pub readonly recorded: Plant = Plant {}, drafts: Map<Text, List<Plan>> = Map() }

pub fn Model.new() -> Model { Model {} }

pub fn Model.jobs(self, who: Str) -> List<Job> { @drafts.get(who)?.map(plan => plan.job) else [] }

pub fn Model.plan(edit self, who: Str, jobs: [Job], home: Text? = none) {
  seen = Frozen.of(@recorded)
  @drafts.get_or_insert(who, []).append(jobs.map(job => Plan { job, seen, home }))
}

pub fn Model.view(self, who: Str) -> Plant {
  @recorded.history(@jobs(who)).last() else panic("none")
}

pub fn Model.undo(edit self, who: Str, number: Int) -> Job {
  @drafts.get_or_insert(who, []).remove(number - 1).job
}

pub fn Model.abandon(edit self, who: Str) { _ = @drafts.swap_remove(who) }

pub fn Model.record(edit self, who: Str) {
  removed: List<Text> =
    @jobs(who).filter_map(job => if job is :remove(name, _) { name } else { none })
  @recorded = @view(who)
  _ = @drafts.swap_remove(who)
  for _, edit plans in @drafts {
    for edit plan in plans { plan.removed.extend(removed) }
  }
}

// ## Drafts that can't be confirmed

// The first new box that no cable links to the recorded network.
pub fn Model.unlinked_box(self, who: Str) -> Text? {
  @view(who).cut_off_from(@recorded.boxes()).first()
}

pub data Stale { number: Int, reason: Text }

// The first step that no longer fits.
pub fn Model.stale_step(self, who: Str) -> Stale? {
  var plant = copy @recorded
  jobs = @jobs(who)
  for index, plan in @drafts.get(who) else [] {
    number = index + 1
    next = plant.after(plan.job)
      else return Stale { number, reason: wording.misfit(plant, plan.job) }
    if @lost_meaning(plan, jobs[..index], plant) is some(reason) { return Stale { number, reason } }
    plant = next
  }

  none
}

// Why a job would no longer be what was meant, though it fits the plant that the earlier ones
// leave.
fn Model.lost_meaning(self, plan: Plan, earlier: [Job], plant: Plant) -> Text? {
  if plan.job is :cut(tip, _) and plan.home is some(home) {
    if plant.users_of(tip).any(user => user != home) { return "{typed(tip)} is now in use" }
  }

  if plan.job is :join(a, b) | :cut(a, b) {
    names = [a, b].filter_map(tip => recorded_name(tip.name, earlier))
    replaced = names.filter(name => plan.removed.has(name) or not plan.seen.pieces.has(name))
    return "{try replaced.first()} has been replaced by another part"
  }

  :install(_, piece) = plan.job else return none
  taken = piece.boxes().filter(box => @recorded.boxes().has(box) and not plan.seen.boxes().has(box))
  "there's already a box named {try taken.first()}"
}

// The recorded piece that has this name after the jobs, or that it's a stretch of.
fn recorded_name(name: Str, jobs: [Job]) -> Text? {
  earlier = jobs[..max(jobs.size - 1, 0)]
  match jobs.last() {
    none => name
    some(:install(installed, _)) if installed == name => none
    some(:box(new)) if new.new_name == name => recorded_name(new.name, earlier)
    else => recorded_name(name, earlier)
  }
}

// ## Who has to be named

pub data Affected { home: Text, before: Int?, after: Int?, goes_down: Bool }

// Looks at every home after every step. One that has light is affected if it's dark at any point or
// ends with another level, and one that has none if it's added, or any step but a new box changes
// its route.
pub fn affected_homes(recorded: Plant, jobs: [Job]) -> List<Affected> {
  history = recorded.history(jobs)
  last = history[history.size - 1]
  levels = history.map(plant => plant.levels())
  var found = List<Affected>()
  for home in Set.of(levels[0].keys() + last.homes().map(tip => tip.name)).keys().sorted() {
    before = levels[0].get(home)
    after = levels[levels.size - 1].get(home)
    goes_down = before is not none and levels.any(lit => not lit.has(home))
    is_affected = if before is none {
      any i, job in jobs {
        job is not :box(_) and history[i].route(home) != history[i + 1].route(home)
      }
    } else {
      goes_down or after != before
    }

    if is_affected { found.push(Affected { home, before, after, goes_down }) }
  }

  found
}

pub fn Affected.note(self) -> Text { "  {@home} {wording.effect(@before, @after, @goes_down)}\n" }

// A customer who's left with no working line has to be marked. One who has a working line afterward
// has to be named if they go down on the way.
pub fn Affected.word(self) -> Text? {
  if not (@after is some(level) and enough <= level <= most) { return "{@home}!" }
  if @goes_down { @home } else { none }
}

// The refusal for a confirmation with these words, if it's refused.
pub fn refusal_for(affected: [Affected], words: [Text]) -> Text? {
  missing = affected.filter(
    each => each.word() is some(word) and not words.has(word) and not words.has("{each.home}!")
  )
  if missing.is_empty() { return none }
  names = missing.filter_map(each => each.word()).join(" ")
  "{missing.map(each => each.note()).join("")}ERR you have to name: {names}"
}
