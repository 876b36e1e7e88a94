// Works out a desk's par. The answer depends on nothing but the desk, so a link needn't hold it.
import ./chart { first_landings }
import ./cube { Pose }
import ./desk { Desk }
import ./grid { Heading }
import ./journey { Journey }
import ./route { Route, played }
import ./solver { Search, most_work }
import ./stamps { Stamp, Stuck }

pub type Appraisal = par(Int) | hopeless(List<Misfit>) | at_least(Int)

// A stamp that could never go on as requested, even without the erasers and the other stamps. It
// could if it pointed along one of `cures`.
pub data Misfit { stamp: Stamp, cures: List<Heading> }

pub fn appraise(desk: Desk, work_limit: Int = most_work) -> Appraisal {
  claim if result is :par(par) {
    any route: Route {
      played(Journey(desk), route.steps) is some(end)
        and end.is_delivered()
        and end.foldings.size == par
    }
  }

  claim if desk.erasers.is_empty() { result is not :at_least(_) }

  var search = Search(Journey(desk), work_limit)
  while not search.is_over() { search.advance() }

  match search.verdict {
    some(:route(route)) => :par(route.foldings())
    some(:hopeless) => :hopeless(misfits_on(desk))
    none => :at_least(search.least_foldings)
  }
}

fn misfits_on(desk: Desk) -> List<Misfit> {
  var misfits = List<Misfit>()
  for index, landings in first_landings(desk) {
    stamp = desk.stamps[index]
    cures = Heading.all.filter(heading => landings.any(pose => suits(pose, stamp, heading)))
    if not cures.has(stamp.heading) { misfits.push(Misfit { stamp, cures }) }
  }

  misfits
}

fn suits(pose: Pose, stamp: Stamp, heading: Heading) -> Bool {
  Stamp { ..stamp, stuck: Stuck { face: pose.down, top: pose.side(heading) } }.status() == :placed
}
