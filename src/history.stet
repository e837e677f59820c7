// What happened in a run, as seen from outside the nodes. The report is worked out from this, but
// for the counts of messages and the cuts in spare room that are still waiting.
import ./messages { Call, DiskId, ImageId, Megabytes, ReadId, Version }
import ./plan { Plan }
import ./scenario { Node }

pub type Fact =
  | allowed(Plan)             // An allowance starts, with the plan that it gets if no disk is out.
  | planned(Plan)             // The controller takes up a plan, which does without those that are.
  | spare(DiskId, Megabytes)  // A new figure for its spare room takes effect.
  | out(DiskId)
  | back(DiskId)
  | slept(DiskId)
  | woke(DiskId)
  | crashed(Node)
  | restarted(Node)
  | called(Call)
  | stored(disk: DiskId, image: ImageId, version: Version)
  | copied(disk: DiskId, image: ImageId, version: Version)  // A night copy reaches the platters.
  | saved(image: ImageId, version: Version, missed_by: List<DiskId>)
  | removed(disk: DiskId, image: ImageId, version: Version)
  | answered(read: ReadId, image: ImageId, version: Version)

pub data Record { at: Duration, fact: Fact }

// The plan of each allowance, in order.
pub spec fn plans_in(history: [Record]) -> [Plan] {
  last = history.last() else return []
  earlier = plans_in(history[..history.size - 1])
  if last.fact is :allowed(plan) { earlier + [plan] } else { earlier }
}
