// An edit of one of the player's own lanes, which another tab may change while it's being made.
import ./design { Design }

pub data Revision { opened: Design, draft: Design }

// What Done makes of the lane as it's saved now.
pub fn Revision.applied_to(self, saved: Design) -> Design {
  // Only what was changed in this editor is changed.
  claim result.name == if @draft.name == @opened.name { saved.name } else { @draft.name }
  claim result.level == if @draft.level == @opened.level { saved.level } else { @draft.level }
  claim if @draft.ground == @opened.ground { result.ground == saved.ground }

  @draft
}
