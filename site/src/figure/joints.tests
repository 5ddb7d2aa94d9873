import ../rules/branches { Tree }
import ../rules/finds { Evidence }
import ../rules/surveys { survey }
import ../test_helpers/samples { find, group, species }

test "a group's line reaches each member that has fossils, and goes no further" {
  pair = group("P", [species("a"), species("b")])
  tree = Tree { name: "Test", tops: [group("T", [pair, species("c"), species("unknown")])] }
  evidence = Evidence([find("a", 70, 60), find("b", 50, 40), find("c", 100, 90)])
  joints = joints_of(tree.tops, survey(tree, evidence).readings)
  expect joints.get("P") == Joints { elbow: 100, passing: [100] }
  expect joints.get("a") == Joints { elbow: 70, passing: [100, 70] }
  expect joints.get("b") == Joints { elbow: 70, passing: [100] }
  expect joints.get("c") == Joints { elbow: 100 }
  expect joints.get("unknown") == Joints {}
}
