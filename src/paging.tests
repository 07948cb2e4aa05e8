import server/scenarios { anonymous, move_clock }
import ./account { signed_in }
import ./board
import ./due_list
import ./helpers/deeds { asked, write_answer }
import ./main { play }

test "a page that doesn't exist gives the nearest that does" with scenarios {
  play(() => {
    writer = signed_in("admin")
    for number in 1..=21 {
      write_answer(writer, asked(writer, "Road {number}?"), "No.", [:watch])
    }

    move_clock(24h * 180)
    admin = signed_in("admin")
    for (wanted, page, rows) in [(-1, 1, 20), (0, 1, 20), (2, 2, 1), (99, 2, 1)] {
      shown = anonymous().send(Server.board.list(wanted_page: wanted))
      due = admin.send(Server.due_list.list(wanted_page: wanted))
      expect shown.page == page and shown.page_count == 2 and shown.entries.size == rows
      expect due.page == page and due.page_count == 2 and due.rows.size == rows
    }

    no_match = anonymous().send(Server.board.list(words: "zebra", wanted_page: 3))
    none_due = admin.send(Server.due_list.list(level: :normal, wanted_page: 3))
    expect no_match.page == 1 and no_match.page_count == 1 and no_match.entries.is_empty()
    expect none_due.page == 1 and none_due.page_count == 1 and none_due.rows.is_empty()
  })
}
