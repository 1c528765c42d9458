// The buttons that make, edit, delete and share the player's own lanes.
import icons { Icon }
import widgets/dialog
import widgets/toasts
import ./editor
import ./game
import ./rules/design { Design, Ground }
import ./saves
import ./sharing { ShareButton }

pub const full_reason = "You have twelve lanes of your own already. Delete one to make room."

fn make_lane() {
  copied = Design.of("My lane", Ground.of(game.lane.level)) catch _ {
    panic("the open lane breaks a limit")
  }

  key = saves.add_lane(copied) catch _ { return toasts.show(full_reason, kind: :error) }
  game.open_lane(key)
}

action delete_lane(id: Text) {
  skip if running

  is_sure = await dialog.confirm(
    "Delete “{game.lane.name}”?",
    detail: "Its plan, stars and record go with it, and can't be brought back.",
    accept: "Delete the lane",
    is_destructive: true,
  )

  if is_sure {
    saves.delete_lane(id)
    Window.focus("lane-name")
  }
}

pub view LaneActions() {
  <div class="lane-actions">
    <button class="small" on.click={make_lane()}><Icon name={icons.plus}/>"Make a lane"</button>
    if game.lane.source is :own(id, design) {
      <button
        id="edit"
        class="small"
        on.click={
          editor.open(design)
          Window.focus("field")
        }
      >
        <Icon name={icons.pencil}/>"Edit the lane"
      </button>
      <button class="small" on.click={delete_lane(id)}><Icon name={icons.trash}/>"Delete"</button>
      <ShareButton key={id} design={design}/>
    }
  </div>
}
