// Works out a par on another core, so that the page still answers, and a hidden tab isn't slowed.
import worker
import ./rules/design { Design }
import ./rules/par { Appraisal, appraise }

pub fn appraisal_of(design: Design) -> Appraisal {
  desk = design.desk()

  // A page that has gone offline can't load a worker, so it has to do the work itself.
  (await worker.run(() => appraise(desk))) else appraise(desk)
}
