// What one player sends to another: a lane, and a plan that wins it.
import codec
import json { Json }
import ./design { Design, Ground }
import ./migration { migrate, winning_plan }
import ./plan { Layout, Plan }

pub type Challenge { pub readonly design: Design, pub readonly plan: Plan }
  // So every lane that's shared, or opened from a link, can be won.
  claim @plan.level == @design.level and migrate(@plan).stars() == 3

pub fn Challenge.of(design: Design, layout: Layout) -> Challenge? {
  claim result?.plan == winning_plan(design.level, layout)
  claim if result is some(made) { made.design == design }

  Challenge { design, plan: try winning_plan(design.level, layout) }
}

// Links that have been sent have to open for good, so this is a saved type.
data Sent { name: Text, ground: Ground, plan: Layout }
Sent is Json { is_saved = true }

// The part of a link that follows its #.
pub fn write(challenge: Challenge) -> Text {
  // The friend gets the same level and plan, and a walk depends on nothing else.
  claim if read(result) returns found { found == challenge }

  (made, layout) = (challenge.design, challenge.plan.layout)
  sent = Sent { name: made.name, ground: made.ground, plan: layout }

  // The reader checks the lane and the plan again, and comes to the same ones.
  prove if Design.of(made.name, made.ground) returns again { again == made }
  prove if Challenge.of(made, layout) returns again { again == challenge }
  codec.base64_with(json.encode(sent), codec.base64_url_safe)
}

pub fn read(fragment: Str) -> Challenge? {
  bytes = try codec.from_base64_exact(fragment, codec.base64_url_safe)
  sent = try json.try_decode<Sent>(try bytes.utf8())
  made = Design.of(sent.name, sent.ground) catch _ { return none }
  Challenge.of(made, sent.plan)
}
