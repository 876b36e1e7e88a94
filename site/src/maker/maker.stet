// The screen on which a desk is laid out.
import icons { Icon }
import ../appraiser { appraisal_of }
import ../rules/design { Design }
import ../rules/par { Appraisal }
import ../wording
import ./draft
import ./mat { DraftMat }
import ./tab_draft
import ./toolbox { PostagePicker, Toolbox }
import ./tools

// An answer is only shown for as long as its design is the draft's.
data Answer { design: Design, appraisal: Appraisal }

// It outlasts the view, so that there's no wait for the par after a trial.
var answer: Answer? = none

pub lazy view Maker() {
  live appraisal: Appraisal? = if @answer is some(answer) and answer.design == draft.design {
    answer.appraisal
  } else {
    none
  }

  task work_out_par {
    restart on draft.design

    if @appraisal is not none { return }
    design = copy draft.design
    found = await appraisal_of(design)
    @answer = Answer { design, appraisal: found }
  }

  verdict = wording.about_par(@appraisal)

  <DraftMat/>
  <Toolbox/>
  <section class="bench note" aria-label="Your change">
    <p role="status" class="remark" class.trouble={tools.remark.is_warning}>{tools.remark.text}</p>
    if tools.postage is some(postage) { <PostagePicker postage={postage}/> }
    <p role="status" class="verdict" class.trouble={verdict.is_warning}>
      {verdict.text}
      if @appraisal is some(:par(par)) and draft.best(par) is some(best) {
        " " <span class="best">"Your best is {best}."</span>
      }
    </p>
    <div class="buttons">
      <button disabled={not draft.can_undo} on.click={tools.take_back()}>
        <Icon name={icons.undo_2}/>"Undo"
      </button>
      <button on.click={draft.close()}>"Leave"</button>
      <button
        disabled={@appraisal is not some(:par(_))}
        on.click={if @appraisal is some(:par(par)) { draft.try_out(par) }}
      >
        "Try it"
      </button>
      <button
        class="primary"
        disabled={@appraisal is not some(:par(_)) or draft.title is none}
        on.click={if @appraisal is some(:par(par)) { draft.save(par) }}
      >
        "Save"
      </button>
    </div>
  </section>
  <section class="label note" aria-label="Your desk">
    <h2>
      if draft.current.id is none { "Make a desk" } else { "Edit my desk" }
    </h2>
    <label>
      <span>"Title"</span>
      <input
        value={draft.current.title}
        aria-invalid={draft.title is none}
        on.input={draft.retitle(value)}
        on.change={draft.stop_typing()}
      />
    </label>
    if draft.title is none {
      <p role="alert" class="fault trouble">{wording.title_rule}</p>
    }
    if not tab_draft.is_kept {
      <p role="alert" class="fault trouble">
        "This browser couldn't save the draft, so a reload may lose it."
      </p>
    }
    if tools.size_fault is some(fault) { <p role="alert" class="fault trouble">{fault}</p> }
    <div class="sizes">
      <Stepper
        size="{draft.design.width} wide"
        less="Narrower"
        more="Wider"
        on.step={tools.resize(value, 0)}
      />
      <Stepper
        size="{draft.design.height} high"
        less="Shorter"
        more="Taller"
        on.step={tools.resize(0, value)}
      />
    </div>
  </section>
}

view Stepper(size: Str, less: Str, more: Str, on.step: Int) {
  <div class="stepper">
    <button class="icon" aria-label={less} on.click={on.step(-1)}>
      <Icon name={icons.minus}/>
    </button>
    <span class="size">{size}</span>
    <button class="icon" aria-label={more} on.click={on.step(1)}><Icon name={icons.plus}/></button>
  </div>
}
