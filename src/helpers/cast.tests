// The people and the question that most scenes begin with.
import test_tabs { BrowserTab }
import server/scenarios { TestClient, wait }
import ../../share/levels { Level }
import ../account { joined, signed_in }
import ../people { invited }
import ./deeds { asked, set_level, write_answer }

pub data Cast { officer: TestClient, sam: TestClient, tia: TestClient, id: Text }

// The level is Watch, and Ann follows a question that has no answer yet.
pub fn begin_at_watch(question: Str = "Is the trail open?") -> Cast {
  officer = signed_in("admin")
  set_level(officer, :watch)
  Cast {
    officer,
    sam: invited("sam", :scientist).0,
    tia: invited("tia", :scientist).0,
    id: asked(joined("ann"), question),
  }
}

// Tia has answered "Yes." for Watch. Returns Sam's tab too, which has the question's desk page.
pub fn begin_at_the_desk() -> (Cast, BrowserTab) {
  cast = begin_at_watch()
  write_answer(cast.tia, cast.id, "Yes.", [:watch])
  tab = cast.sam.open_tab("/desk/questions/{cast.id}")
  (cast, tab)
}

// Sam's "Yes." is due at both its levels.
pub fn begin_with_due_answer() -> Cast {
  cast = begin_at_watch()
  write_answer(cast.sam, cast.id, "Yes.", [:advisory, :watch])
  for level in [Level.warning, Level.watch] { set_level(cast.officer, level) }
  cast
}

// Sam has answered, and Warning has then been recorded.
pub fn begin_after_a_rise() -> Cast {
  cast = begin_at_watch()
  write_answer(cast.sam, cast.id, "Yes.", [:advisory, :watch])
  write_answer(cast.sam, cast.id, "No.", [:warning])
  wait(2h)
  set_level(cast.officer, :warning)
  cast
}
