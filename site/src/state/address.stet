// Which case is open. The address names it, and the last one is remembered for the next visit.
import router
import widgets/toasts
import ../rules/grade { Docket }
import ./archive

const first_docket = Docket { grade: :junior, number: 1 }

live requested = Docket.from_code(router.query("case") else "")
pub live docket = @requested else archive.last_docket else first_docket

pub fn of(wanted: Docket) -> Href { "?case={wanted.code()}" }

// The address always names the case, so that it can be shared, and so that another tab can't change
// it.
task name_case {
  run while @requested is none

  if router.query("case") is not none {
    toasts.show("There's no such case, so here is {@docket.title()}.")
  }

  router.replace(of(@docket))
}

task remember_case {
  restart on @docket

  archive.remember(@docket)
}
