// An edit of one of the player's own lanes, which another tab may change while it's being made.
import ./design { Design }

pub data Revision { opened: Design, draft: Design }

// What Done makes of the lane as it's saved now.
pub fn Revision.applied_to(self, saved: Design) -> Design {
  // Only what was changed in this editor is changed.
  claim result.name == if @draft.name == @opened.name { saved.name } else { @draft.name }
  claim result.level == if @draft.level == @opened.level { saved.level } else { @draft.level }
  claim if @draft.ground == @opened.ground { result.ground == saved.ground }

  // Another tab's change is lost just when the editor warns of that.
  claim @replaces_name(saved) == (saved.name != @opened.name and result.name != saved.name)
  claim @replaces_ground(saved) == (saved.level != @opened.level and result.level != saved.level)

  named = if @draft.name == @opened.name { saved } else { @draft }

  // The same ground in another order is kept too, unless that would undo another tab's change.
  laid = if @draft.level != @opened.level or saved.ground == @opened.ground {
    @draft
  } else {
    saved
  }

  laid.named_as(named)
}

pub fn Revision.replaces_name(self, saved: Design) -> Bool {
  all_differ(@opened.name, @draft.name, saved.name)
}

pub fn Revision.replaces_ground(self, saved: Design) -> Bool {
  all_differ(@opened.level, @draft.level, saved.level)
}

fn all_differ<T: Equal>(a: T, b: T, c: T) -> Bool { a != b and b != c and a != c }
