// Follows the work on one harness: which wires are down, and which branches are due for taping. It
// only decides, and leaves running the jobs to its caller.

import ./board { Wire }

// A branch is waiting until its wires are first all down. It never goes back to waiting, which is
// what keeps its job from running twice.
pub type Status = waiting | taped | needs_retaping

pub type ReportError =
  | unknown_wire(wire: Text)
  | no_bundle(branch: Text)
  | wire_missing(branch: Text, wire: Text)

ReportError is Shown {
  fn text(self) -> Text {
    match self {
      :unknown_wire(wire) => "there's no wire named {wire}"
      :no_bundle(branch) => "no wire runs through a branch named {branch}"
      :wire_missing(branch, wire) => "branch {branch} is still missing wire {wire}"
    }
  }
}

// The wires of one branch. Those that aren't down are missing, and are kept by their numbers, which
// are their positions among the board's wires. They could be worked out from `Progress.down`, but
// then each report would have to look at every wire of each branch on its route.
data Bundle { missing: Set<Size>, status: Status }

pub type Progress {
  pub readonly wires: read Map<Text, Wire>,
  pub readonly down: Set<Text>,  // The record of which wires are down. Any other copy is for speed.
  bundles: Map<Text, Bundle>,
}
  claim every _, wire in @wires {
    every branch in wire.route { @bundles.has(branch) }
  }
  claim every wire in @down { @wires.has(wire) }
  claim every branch, _ in @bundles { has_wires(@wires, branch) }
  claim every branch, bundle in @bundles {
    every wire: Size {
      bundle.missing.has(wire)
        == (is_in(@wires, wire, branch) and not @down.has(@wires.key_at(wire)))
    }
  }
  claim every _, bundle in @bundles {
    if bundle.missing.is_empty() { bundle.status != :waiting } else { bundle.status != :taped }
  }

pub fn Progress.new(wires: Map<Text, Wire>) -> Progress {
  claim identical(result.wires, wires) and result.down.is_empty()
  claim every branch: Text {
    if has_wires(result.wires, branch) {
      result.status(branch) == :waiting
    } else {
      result.status(branch) is none
    }
  }

  var bundles = Map<Text, Bundle>()
  for number in 0..wires.size {
    invariant every branch: Text {
      every other: Size {
        is_missing(bundles, branch, other) == (other < number and is_in(wires, other, branch))
      }
    }

    invariant are_all_waiting(bundles)

    add_to_bundles(edit bundles, number, wires.value_at(number).route)
  }

  prove every branch, bundle in bundles { is_in(wires, bundle.missing.key_at(0), branch) }
  Progress { wires, down: Set(), bundles }
}

// Picks up earlier work, in which these wires were down and these branches were flagged.
pub fn Progress.restored(wires: Map<Text, Wire>, down: [Text], flagged: [Text]) -> Progress
    fails ReportError {
  claim succeeds
    == ((every wire in down { wires.has(wire) })
      and every branch in flagged { has_wires(wires, branch) })

  claim if succeeds {
    identical(result.wires, wires) and result.is_at(down, flagged)
  }

  var progress = Progress.new(wires)
  for done, wire in down {
    invariant identical(progress.wires, wires) and progress.is_at(down[..done], [])

    // A branch that this completes has had its job already.
    _ = progress.lay(wire)
  }

  for done, branch in flagged {
    invariant identical(progress.wires, wires) and progress.is_at(down, flagged[..done])

    progress.flag(branch)
  }

  progress
}

// Returns none unless the branch has wires.
pub fn Progress.status(self, branch: Str) -> Status? {
  claim (result is not none) == has_wires(@wires, branch)

  @bundles.get(branch)?.status
}

// Records that a wire is down. Returns the branches that this completes for the first time, which
// count as taped from now on.
pub fn Progress.lay(edit self, wire: Str) -> List<Text> fails ReportError {
  claim fails == not @wires.has(wire)
  claim if fails { identical(self, old self) }
  claim identical(@wires, old @wires)
  claim if succeeds {
    every name: Text { @down.has(name) == (name == wire or (old @down).has(name)) }
  }

  claim if succeeds {
    every branch: Text {
      if (old self).status(branch) == :waiting and @is_complete(branch) {
        result.count_of(branch) == 1 and @status(branch) == :taped
      } else {
        not result.has(branch) and @status(branch) == (old self).status(branch)
      }
    }
  }

  number = @wires.position(wire) else fail :unknown_wire(wire)
  @down.add(wire)
  due = lay_in_bundles(edit @bundles, number, @wires.value_at(number).route)
  proof complete_when_none_missing(self)
  due
}

// Records that a wire is up again, and flags each taped branch that it runs through.
pub fn Progress.pull(edit self, wire: Str) fails ReportError {
  claim fails == not @wires.has(wire)
  claim if fails { identical(self, old self) }
  claim identical(@wires, old @wires)
  claim if succeeds {
    every name: Text { @down.has(name) == (name != wire and (old @down).has(name)) }
  }

  claim every branch: Text {
    if (old self).status(branch) == :taped and runs_through(@wires, wire, branch) {
      @status(branch) == :needs_retaping
    } else {
      @status(branch) == (old self).status(branch)
    }
  }

  number = @wires.position(wire) else fail :unknown_wire(wire)
  @down.swap_remove(wire)
  pull_from_bundles(edit @bundles, number, @wires.value_at(number).route)
}

// Clears a branch's flag, provided that all of its wires are down again.
pub fn Progress.mark_retaped(edit self, branch: Str) fails ReportError {
  claim succeeds == ((old self).status(branch) is not none and @is_complete(branch))
  claim if succeeds {
    (old self).status(branch) != :waiting and @status(branch) == :taped
  } else {
    identical(self, old self)
  }

  claim every other: Text {
    other == branch or @status(other) == (old self).status(other)
  }

  claim identical(@wires, old @wires) and identical(@down, old @down)

  edit bundle = @bundles.get(branch) else fail :no_bundle(branch)
  if not bundle.missing.is_empty() {
    fail :wire_missing(branch, @wires.key_at(bundle.missing.key_at(0)))
  }

  bundle.status = :taped
}

pub fn Progress.branches_with(self, status: Status) -> List<Text> {
  claim every branch: Text {
    result.count_of(branch) == if @status(branch) == status { 1 } else { 0 }
  }

  @bundles.keys().filter(branch => @status(branch) == status)
}

fn Progress.flag(edit self, branch: Str) fails ReportError {
  claim succeeds == has_wires(@wires, branch)
  claim if succeeds { @status(branch) == :needs_retaping }
  claim every other: Text {
    other == branch or @status(other) == (old self).status(other)
  }

  claim identical(@wires, old @wires) and identical(@down, old @down)

  edit bundle = @bundles.get(branch) else fail :no_bundle(branch)
  bundle.status = :needs_retaping
}

// Adds a wire to the bundles of a new harness, and starts one for each branch that has none yet.
fn add_to_bundles(edit bundles: Map<Text, Bundle>, wire: Size, route: [Text]) {
  proved require are_all_waiting(bundles)
  claim are_all_waiting(bundles) and gained_wire(old bundles, bundles, wire, route)

  for step, branch in route {
    invariant are_all_waiting(bundles) and gained_wire(old bundles, bundles, wire, route[..step])

    edit bundle =
      bundles.get_or_insert_by(branch, () => Bundle { missing: Set(), status: :waiting })
    bundle.missing.add(wire)
  }
}

// Taped branches that lose the wire are flagged.
fn pull_from_bundles(edit bundles: Map<Text, Bundle>, wire: Size, route: [Text]) {
  proved require every branch in route { bundles.has(branch) }
  claim was_pulled(old bundles, bundles, wire, route)

  for step, branch in route {
    invariant was_pulled(old bundles, bundles, wire, route[..step])

    edit bundle = bundles[branch]
    bundle.missing.add(wire)
    if bundle.status == :taped { bundle.status = :needs_retaping }
  }
}

// Returns the branches that become due.
fn lay_in_bundles(edit bundles: Map<Text, Bundle>, wire: Size, route: [Text]) -> List<Text> {
  proved require every branch in route { bundles.has(branch) }
  claim was_laid(old bundles, bundles, wire, route, result)

  var due = List<Text>()
  for step, branch in route {
    invariant was_laid(old bundles, bundles, wire, route[..step], due)

    edit bundle = bundles[branch]
    bundle.missing.swap_remove(wire)
    if bundle.status == :waiting and bundle.missing.is_empty() {
      bundle.status = :taped
      due.push(branch)
    }
  }

  due
}

// Whether just these wires are down, and just these branches are flagged.
pub spec fn Progress.is_at(self, down: [Text], flagged: [Text]) -> Bool {
  (every wire: Text { @down.has(wire) == down.has(wire) })
    and every branch: Text { (@status(branch) == :needs_retaping) == flagged.has(branch) }
}

// Whether the same wires are down, and each branch has the same status.
pub spec fn Progress.is_like(self, other: Progress) -> Bool {
  (every wire: Text { @down.has(wire) == other.down.has(wire) })
    and every branch: Text { @status(branch) == other.status(branch) }
}

// Whether every wire that runs through a branch is down.
pub spec fn Progress.is_complete(self, branch: Str) -> Bool {
  every name, wire in @wires {
    if wire.route.has(branch) { @down.has(name) }
  }
}

pub spec fn has_wires(wires: Map<Text, Wire>, branch: Str) -> Bool {
  any _, wire in wires { wire.route.has(branch) }
}

pub spec fn runs_through(wires: Map<Text, Wire>, wire: Str, branch: Str) -> Bool {
  wires.get(wire) is some(found) and found.route.has(branch)
}

spec fn is_in(wires: Map<Text, Wire>, wire: Size, branch: Str) -> Bool {
  wire < wires.size and wires.value_at(wire).route.has(branch)
}

spec fn is_missing(bundles: Map<Text, Bundle>, branch: Str, wire: Size) -> Bool {
  bundles.get(branch) is some(bundle) and bundle.missing.has(wire)
}

spec fn are_all_waiting(bundles: Map<Text, Bundle>) -> Bool {
  every _, bundle in bundles { bundle.status == :waiting and not bundle.missing.is_empty() }
}

spec fn gained_wire(
  before: Map<Text, Bundle>,
  after: Map<Text, Bundle>,
  wire: Size,
  route: [Text],
) -> Bool {
  every branch: Text {
    every other: Size {
      is_missing(after, branch, other)
        == (is_missing(before, branch, other) or (other == wire and route.has(branch)))
    }
  }
}

spec fn status_after_pull(status: Status) -> Status {
  if status == :taped { :needs_retaping } else { status }
}

spec fn was_pulled(
  before: Map<Text, Bundle>,
  after: Map<Text, Bundle>,
  wire: Size,
  route: [Text],
) -> Bool {
  every branch: Text {
    if route.has(branch) {
      before.get(branch) is some(was)
        and after.get(branch) is some(bundle)
        and bundle.status == status_after_pull(was.status)
        and bundle.missing.has(wire)
        and every other: Size {
          other == wire or bundle.missing.has(other) == was.missing.has(other)
        }
    } else {
      identical(after.get(branch), before.get(branch))
    }
  }
}

spec fn was_laid(
  before: Map<Text, Bundle>,
  after: Map<Text, Bundle>,
  wire: Size,
  route: [Text],
  due: [Text],
) -> Bool {
  every branch: Text {
    if route.has(branch) {
      before.get(branch) is some(was)
        and after.get(branch) is some(bundle)
        and (every other: Size {
          bundle.missing.has(other) == (was.missing.has(other) and other != wire)
        })
        and if was.status == :waiting and bundle.missing.is_empty() {
          due.count_of(branch) == 1 and bundle.status == :taped
        } else {
          not due.has(branch) and bundle.status == was.status
        }
    } else {
      not due.has(branch) and identical(after.get(branch), before.get(branch))
    }
  }
}

// Whatever has been reported, a branch never passes for taped while one of its wires is up, and is
// never left waiting once they're all down.
pub proof fn status_is_never_wrong(progress: Progress, branch: Str) {
  claim if progress.status(branch) == :taped { progress.is_complete(branch) }
  claim if progress.status(branch) == :waiting { not progress.is_complete(branch) }
}

// A branch that isn't flagged is taped just when its wires are all down.
pub proof fn settled_by_down_and_flagged(a: Progress, b: Progress, down: [Text], flagged: [Text]) {
  require identical(a.wires, b.wires), a.is_at(down, flagged), b.is_at(down, flagged)
  claim a.is_like(b)

  prove every branch: Text { a.status(branch) == b.status(branch) } by {
    status_is_never_wrong(a, branch)
    status_is_never_wrong(b, branch)
  }
}

proof fn complete_when_none_missing(progress: Progress) {
  claim every branch, bundle in progress.bundles {
    progress.is_complete(branch) == bundle.missing.is_empty()
  }
}
