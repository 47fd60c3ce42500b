// Which court is open. The address says so, so that a link to it can be sent to a friend.
import router
import ./progress { CourtId }
import ./saves

pub var court_id = CourtId.parse(router.query("court") else "") else saves.progress.latest()

pub fn go_to(id: CourtId) { @court_id = id }

task show_address {
  restart on @court_id

  router.replace("?court={@court_id.slug()}")
}
