// What's printed on the paper and the stamps. Each drawing is centered on the origin.
import ../rules/cube { Face, Pose }
import ../rules/grid { Heading }
import ../rules/stamps { Stamp }

// Each motif has a clear top, and is the same in a mirror, so it reads from either side of the
// paper.
table outline(face: Face) -> Str {
  :red    => "M0 22C-34-2-22-30 0-12C22-30 34-2 0 22Z"
  :orange => "M0-24C24-24 21-1 6 11H-6C-21-1-24-24 0-24ZM-6 15H6L4 24H-4Z"
  :yellow => "M-18 11-23-15-10-4 0-22 10-4 23-15 18 11ZM-18 15H18V20H-18Z"
  :green  => "M0-25 12-9H7L17 3H11L22 16H4V24H-4V16H-22L-11 3H-17L-7-9H-12Z"
  :blue   => "M-3-13A6.5 6.5 0 1 1 3-13V-10H11V-5H3V16Q12 15 15 8L11 7 22 0Q24 20 0 24Q-24 20-22 0L-11 7-15 8Q-12 15-3 16V-5H-11V-10H-3Z"
  :violet => "M-14-22-6-15 0-24 6-15 14-22Q18 1 2 3V16Q8 6 19 7Q16 23 0 24Q-16 23-19 7Q-8 6-2 16V3Q-18 1-14-22Z"
}

pub fn degrees(heading: Heading) -> Int { Int(heading) * 90 }

// How far to turn a drawing on the face that's down, to point its top at this neighbor.
pub fn degrees_toward(neighbor: Face, pose: Pose) -> Int {
  degrees(pose.heading_of(neighbor) else panic("a top points to a neighboring face"))
}

pub view Motif(face: Face) { <path class="motif" d={outline(face)}/> }

// The outline on the face that's down in this pose, with a tick at its top.
pub view FacePrint(pose: Pose) {
  <g class="print" transform="rotate({degrees_toward(pose.down.top(), pose)})">
    <path d={outline(pose.down)}/>
    <path class="tick" d="M-8-38 0-46 8-38Z"/>
  </g>
}

// A rectangle with bites out of its edges.
fn perforated_edge() -> Text {
  top = "h2a3 3 0 0 0 6 0h2".repeat(6)
  right = "v2a3 3 0 0 0 0 6v2".repeat(7)
  bottom = "h-2a3 3 0 0 0 -6 0h-2".repeat(6)
  left = "v-2a3 3 0 0 0 0 -6v-2".repeat(7)
  "M-30-35{top}{right}{bottom}{left}Z"
}

const stamp_edge: Text = perforated_edge()

pub view StampPrint(stamp: Stamp, turn: Int = 0) {
  <g class="stamp face-{stamp.requested.name}" transform="rotate({turn})">
    <path class="edge" d={stamp_edge}/>
    <rect x="-23" y="-28" width="46" height="56" rx="2"/>
    if stamp.must_be_upright {
      <path class="motif" d="M-11-15 0-25 11-15Z"/>
      <g transform="translate(0 7) scale(.68)"><Motif face={stamp.requested}/></g>
    } else {
      <g transform="scale(.8)"><Motif face={stamp.requested}/></g>
    }
  </g>
}
