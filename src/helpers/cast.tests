// The people and the question that most scenes begin with.
import server/scenarios { TestClient }
import ../account { joined, signed_in }
import ../people { invited }
import ./deeds { asked, set_level }

pub data Cast { officer: TestClient, sam: TestClient, tia: TestClient, id: Text }

// The level is Watch, and Ann follows a question that has no answer yet.
pub fn begin_at_watch(question: Str = "Is the trail open?") -> Cast {
  officer = signed_in("admin")
  set_level(officer, :watch)
  Cast {
    officer,
    sam: invited("sam", :scientist).0,
    tia: invited("tia", :scientist).0,
    id: asked(joined("ann"), question),
  }
}
