// What the editor warns of, before Done is pressed.
import ./design { Design }
import ./plan { Layout }
import ./progress { Record }
import ./revision { Revision }

// All that a lane has which belongs to its present ground.
pub data Stakes {
  record: Record,
  // The plan, and what would be left of it on the edited ground.
  built: Layout,
  left: Layout,
  has_best_plan: Bool,
  has_warden_plan: Bool,
  has_replay: Bool,
  has_history: Bool,
}

pub type Loss =
  | tunnels(Int)
  | fences(Int)
  | stars
  | record
  | best_plan
  | warden_plan
  | replay
  | history

// What new ground costs. Only what the lane has is named, so one with no warden's plan says nothing
// of the warden.
fn Stakes.losses(self) -> List<Loss> {
  tunnels = @built.tunnels.size - @left.tunnels.size
  fences = @built.fences.size - @left.fences.size
  var losses = List<Loss>()
  if tunnels > 0 { losses.push(:tunnels(tunnels)) }
  if fences > 0 { losses.push(:fences(fences)) }
  if @record.stars > 0 { losses.push(:stars) }
  if @record.shortest is not none { losses.push(:record) }
  if @has_best_plan { losses.push(:best_plan) }
  if @has_warden_plan { losses.push(:warden_plan) }
  if @has_replay { losses.push(:replay) }
  if @has_history { losses.push(:history) }
  losses
}

// The first two are about another tab's changes.
pub type Warning = replaces_ground | replaces_name | loses(List<Loss>)

pub fn warnings(revision: Revision, saved: Design, stakes: Stakes) -> List<Warning> {
  claim result.has(:replaces_ground) == revision.replaces_ground(saved)
  claim result.has(:replaces_name) == revision.replaces_name(saved)

  // Done never takes a star without a warning.
  claim if revision.applied_to(saved).level != saved.level and stakes.record.stars > 0 {
    any warning in result { warning is :loses(lost) and lost.has(:stars) }
  }

  var found = List<Warning>()
  if revision.replaces_ground(saved) { found.push(:replaces_ground) }
  if revision.replaces_name(saved) { found.push(:replaces_name) }
  is_new_ground = revision.applied_to(saved).level != saved.level
  losses = stakes.losses()
  if is_new_ground and not losses.is_empty() { found.push(:loses(losses)) }
  found
}
