// The tools to pick from, and the choices for a stamp.
import icons { Icon }
import ../picture/clutter { Envelope, Eraser, Pin }
import ../picture/figures { CubeFigure, Figure }
import ../picture/print { Motif, StampPrint, degrees }
import ../picture/space { Point }
import ../rules/cube { Face }
import ../rules/design { Postage }
import ../rules/grid { Heading, origin }
import ../rules/stamps { Stamp }
import ../wording
import ./tools { Tool }

pub view Toolbox() {
  <section class="toolbox" aria-label="Tools">
    for tool in Tool.all {
      <button class="plain" aria-pressed={tools.tool == tool} on.click={tools.pick(tool)}>
        match tool {
          :select => <Icon name={icons.pointer}/>
          :pin => <Figure><Pin cell={origin}/></Figure>
          :eraser => <Figure><Eraser at={Point {}} twist={0.0}/></Figure>
          :stamp => <Figure>
            <StampPrint stamp={Stamp { cell: origin, heading: :north, requested: :red }}/>
          </Figure>
          :cube => <CubeFigure/>
          :envelope => <Figure><Envelope cell={origin}/></Figure>
          :remove => <Icon name={icons.trash_2}/>
        }
        <b>{tool.title}</b>
      </button>
    }
  </section>
}

pub view PostagePicker(postage: Postage) {
  <div class="postage">
    <div role="group" aria-label="Color">
      for face in Face.all {
        <button
          class="plain face-{face.name}"
          aria-label={face.name}
          aria-pressed={postage.face == face}
          on.click={tools.set_postage(Postage { ..postage, face })}
        >
          <svg viewBox="-32 -32 64 64" aria-hidden="true"><Motif face={face}/></svg>
        </button>
      }
    </div>
    <div role="group" aria-label="Which way it points">
      for heading in Heading.all {
        <button
          class="plain"
          aria-label="Point {wording.direction_of(heading)}"
          aria-pressed={postage.heading == heading}
          on.click={tools.set_postage(Postage { ..postage, heading })}
        >
          <svg viewBox="-16 -16 32 32" aria-hidden="true">
            <path class="arrow" d="M0 9V-9M-7-2 0-9 7-2" transform="rotate({degrees(heading)})"/>
          </svg>
        </button>
      }
      <label>
        <input
          type="checkbox"
          checked={postage.must_be_upright}
          on.change={tools.set_postage(Postage { ..postage, must_be_upright: checked })}
        />
        "Upright"
      </label>
    </div>
  </div>
}
