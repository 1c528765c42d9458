// The two things that are kept in the browser: the progress on the eight lanes, and the player's
// own lanes.
import page
import storage
import ./building
import ./rules/design { Design }
import ./rules/link { Challenge }
import ./rules/listing { Source, own_key }
import ./rules/progress { Progress, Update }
import ./rules/revision { Revision }
import ./rules/shelf { Shelf }

live progress_slot = storage.slot("progress", Progress {}, on.outside_change: building.load_plan())

live shelf_slot = storage.slot(
  "lanes",
  Shelf {},
  from_text: shelf.read,
  to_text: shelf.write,
  on.outside_change: building.load_plan(),
)

pub live entries = listing.entries(@progress_slot.value, @shelf_slot.value)
pub live last_lane = @progress_slot.value.last_lane

pub fn keep_last_lane(key: Text) { @progress_slot.change(it => it.last_lane = key) }

pub fn keep(source: Source, update: Update) {
  match source {
    :given(lane) => @progress_slot.change(it => it.keep(lane, update))
    :own(id, _) => @shelf_slot.change(it => it.keep(id, update))
  }
}

// This gives the new lane's key.
pub fn add_lane(design: Design) -> Text {
  id = page.uuid()
  @shelf_slot.change(it => it.add(id, design))
  own_key(id)
}

// This gives the key of the link's lane, which the player may have had already.
pub fn receive(challenge: Challenge) -> Text {
  new_id = page.uuid()
  own_key(@shelf_slot.change(it => it.receive(new_id, challenge)))
}

pub fn redesign(id: Text, revision: Revision) {
  @shelf_slot.change(it => it.redesign(id, revision))
  building.load_plan()
}

pub fn delete_lane(id: Text) {
  @shelf_slot.change(it => it.delete(id))
  building.load_plan()
}

// A tab that was frozen may not have heard of another's changes.
pub fn catch_up() {
  @shelf_slot.read_again()
  building.load_plan()
}
