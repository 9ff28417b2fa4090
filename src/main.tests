// Scenes run the real main on a simulated network, disk and clock.
import tasks
import server/members
import server/rules
import server/scenarios { kill, start }
import ./account { joined }  // so that stet eval has it
import ./matches
import ./notices
import ./request_lists
import ./samples { aster, offered, requested }

// Starts the server and runs a scene.
pub fn play(scene: fn()) { scenarios.run(main, settings: scene_settings(), scene) }

// Put any settings that the server needs here, as in "LIMIT=5".
pub fn scene_settings() -> List<Text> {
  [
    "ADMIN_EMAIL=admin@example.com",
    "ADMIN_PASSWORD=a-password",
    "SMTP={scenarios.mail_relay_address("smtp")}",
    "MAIL_FROM=app@example.com",
    "SITE_URL=https://app.example",
  ]
}

// Leaves the data as a release from before `db.disabled` would have.
fn disable_account_only(id: Str) {
  with saved_state.Store = database.open(state.store_options) {
    database.change(rules.no_caller(), (_, tx) => {
      members.disable(edit tx, id, members.allowed_by_app(), database)
    })

    database.close()
  }
}

// Leaves the waiting mail as a release that didn't record giving up would have.
fn give_up_on_mail() {
  with saved_state.Store = database.open(state.store_options) {
    tasks.limit_waits(2s, () => notices.give_up_on_all())
    tasks.limit_waits(2s, () => matches.give_up_on_all())
    database.close()
  }
}

pub fn main_after_earlier_release() -> u8 {
  if Env.get("GIVE_UP") is not none {
    give_up_on_mail() catch _ { return 1 }
  }

  if Env.get("DISABLE") is some(id) {
    disable_account_only(id) catch _ { return 1 }
  }

  main()
}

test "someone whom an earlier release disabled is shown to have left" with scenarios {
  scenarios.run(main_after_earlier_release, settings: scene_settings(), () => {
    (gil, (bo, bo_id)) = (joined("gil"), people.invited("bo"))
    _ = requested(bo, offered(gil, aster), aster)
    kill()
    start(["DISABLE={bo_id}"])
    expect gil.send(Server.request_lists.mine(:giver)).map(it => (it.other_has_left, it.may_accept))
      == [(true, false)]
  })
}
