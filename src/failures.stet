// Groups a firmware's failed boots by their first departure.
import ./boots { Boot, Outcome, Step }
import ./departures { Departure, Finding }
import ./models { Model }
import ./terms { Name }

const max_remembered = 1000

pub data Group {
  departure: Departure,
  boots: Int = 0,
  after_gap: Int = 0,
  latest: Map<Name, Int> = Map(),  // The number of each board's latest boot in the group.
}

pub type Failures {
  model: Model,
  groups: Map<Departure, Group> = Map(),
  // A bad firmware fails the same way all night, so each way is judged just once.
  findings: Map<(Outcome, List<Step>), Finding?> = Map(),
}

pub fn Failures.new(take model: Model) -> Failures { Failures { model } }

// Add each board's boots in order. One that hasn't failed is left out.
pub fn Failures.add(edit self, board: Name, boot: Boot) {
  Finding { departure, is_after_gap } = @judge(boot) else return
  edit group = @groups.get_or_insert(departure, Group { departure })
  group.boots += 1
  if is_after_gap { group.after_gap += 1 }
  group.latest[board] = boot.number
}

pub fn Failures.largest_first(self) -> List<Group> {
  @groups.values().sorted_by(group => -group.boots)
}

fn Failures.judge(edit self, boot: Boot) -> Finding? {
  shape = (boot.outcome, boot.steps.map(step => without_time(step)))
  if @findings.get(shape) is some(known) { return known }
  if @findings.size >= max_remembered { @findings.clear() }

  finding = departures.first_departure(@model, boot)
  @findings[shape] = finding
  finding
}

fn without_time(step: Step) -> Step {
  if step is :checkpoint(code, _) { :checkpoint(code, 0) } else { step }
}
