// The upright lines that join sisters. Each row of the figure draws its own piece of them.
import ../rules/ages { Age }
import ../rules/branches { Branch }
import ../rules/readings { Reading }

pub data Joints {
  // The line that comes down from the row's group, and reaches the row.
  elbow: Age? = none,
  // The lines that run right through the row, on their way to later sisters.
  passing: List<Age> = [],
}

// A group's line stands at the earliest that its first member could have appeared.
pub fn joints_of(tops: [Branch], readings: Map<Text, Reading>) -> Map<Text, Joints> {
  var joints = Map<Text, Joints>()
  for top in tops { add_joints(top, [], readings, edit joints) }
  joints
}

fn add_joints(
  group: Branch,
  outer: [Age],
  readings: Map<Text, Reading>,
  edit joints: Map<Text, Joints>,
) {
  line = readings.get(group.taxon.name)?.split?.oldest
  last_dated = group.members.find_last_where(member => readings.has(member.taxon.name)) else 0
  for at, member in group.members {
    passing = if line is some(age) and at < last_dated { outer + [age] } else { outer.list() }
    elbow = if readings.has(member.taxon.name) { line } else { none }
    joints[member.taxon.name] = Joints { elbow, passing }
    add_joints(member, passing, readings, edit joints)
  }
}
