import calls { ExportCall }
import tasks
import test_tabs { open_tab }
import server/scenarios { TestClient, anonymous, checkpoint, kill, start }
import ./account { joined, mailed_code, signed_in }
import ./main { play, scene_settings }
import ./people { id_of }
import ./state { State }

type Disguise = capital | unseen(Unseen)

type Unseen = Int where 0 <= it < 14

const unseen: List<Text> = [
  " ", "\t", "\n", "\u{0}", "\u{A0}", "\u{AD}", "\u{200B}", "\u{200F}", "\u{2800}", "\u{3164}",
  "\u{FE0F}", "\u{FEFF}", "\u{FFFC}", "\u{E0041}",
]

test "capitals, spaces and invisible characters don't make a new name, wherever they are" (
  disguises: List<(u8, Disguise)>,
) {
  for name in ["Ann Lee", "Zoë Strauß", "Οδυσσέας", "김민준"] {
    var letters = List<Text>()
    for c in unicode.nfd(name).chars { letters.push("{c}") }
    for (place, disguise) in disguises {
      match disguise {
        :capital => letters[place % letters.size] = unicode.upper(letters[place % letters.size])
        :unseen(which) => letters.insert(place % (letters.size + 1), unseen[which])
      }
    }

    expect key(letters.join("")) == key(name)
  }
}

test "anything that shows does make a new name" {
  different = [
    "Ann Lee", "Ann Lee B", "Ann Lee 2", "Ann-Lee", "Ann Lée", "Anne Lee", "李安", "李明",
  ]
  expect Set.of(different.map(name => key(name))).size == different.size
}

const refusal = "That name is taken. Add a surname or an initial."

// `user` is what comes before the @ in their address.
fn joining(name: Str, user: Str, code: Text?) -> ExportCall<()> {
  Server.account.join(name, "{user}@example.com", "a-password", code)
}

// Takes the first step of joining, under a name that's free.
fn code_for(user: Str) -> Text {
  since = checkpoint()
  anonymous().send(joining("Someone new", user, none))
  mailed_code(user, since)
}

fn inviting(name: Str, user: Str) -> ExportCall<()> {
  Server.people.invite(name, "{user}@example.com", :member)
}

fn everyone(admin: TestClient) -> List<Text> {
  admin.send(Server.people.list()).map(person => person.name)
}

test "nobody joins under a member's name or as Admin, at either step" with scenarios {
  play(() => {
    admin = signed_in("admin")
    anonymous().send(joining("Ann Lee", "ann", code_for("ann")))
    code = code_for("mal")
    for name in ["ann lee", " ANN  LEE ", "AnnLee", "Ann Lee\u{200B}", "admin"] {
      for given in [none, some(code)] {
        expect anonymous().send(joining(name, "mal", given)) fails e
          and e.message == refusal
          and e.field == "name"
      }
    }

    expect everyone(admin) == ["Admin", "Ann Lee"]
    anonymous().send(joining("Ann Lee B", "mal", code))
    admin.send(Server.people.set_disabled(id_of(admin, "ann"), true))
    kill()
    start([])
    expect anonymous().send(joining("Ann Lee", "mo", code_for("mo"))) fails e
      and e.message == refusal
    expect everyone(admin) == ["Admin", "Ann Lee", "Ann Lee B"]
  })
}

test "the form says that a name is taken, and takes another" with scenarios, test_tabs {
  play(() => {
    (_, tab, since) = (joined("ann"), open_tab("/"), checkpoint())
    tab.click("Create an account")
    tab.type("Email", "lee@example.com")
    tab.type("Password", "a-password")
    tab.type("Name", "Ann")
    tab.click("Join")
    expect tab.is_visible(refusal)
    tab.type("Name", "Ann L")
    tab.click("Join")
    tab.type("Code", mailed_code("lee", since))
    tab.click("Join")
    expect tab.is_visible("Ann L") and tab.is_visible("Sign out")
  })
}

test "an invitation holds its name until it's withdrawn, and can be sent again" with scenarios {
  play(() => {
    admin = signed_in("admin")
    for _ in 0..2 { admin.send(inviting("Cy", "cy")) }
    for name in ["cy", "Admin"] {
      expect admin.send(inviting(name, "mal")) fails e and e.message == refusal
    }

    expect anonymous().send(joining("cy", "mal", code_for("mal"))) fails e and e.message == refusal
    expect everyone(admin) == ["Admin", "Cy"]
    admin.send(Server.people.withdraw(id_of(admin, "cy")))
    admin.send(inviting("cy", "cyril"))
    expect everyone(admin) == ["Admin", "cy"]
  })
}

test "an invitation that's sent again under another name needs that one, and frees the first"
    with scenarios {
  play(() => {
    (admin, _) = (signed_in("admin"), joined("ann"))
    admin.send(inviting("Cy", "cy"))
    expect admin.send(inviting("Ann", "cy")) fails e and e.message == refusal
    admin.send(inviting("Cy B", "cy"))
    admin.send(inviting("Cy", "cyril"))
    expect everyone(admin) == ["Admin", "ann", "Cy B", "Cy"]
  })
}

test "an invitation from when names could be shared can still be sent again" {
  var db = State {}
  for id in ["first", "second"] { db.names.insert(id, "Cy") }
  expect account.give_name(edit db, "second", "Cy") succeeds
  expect account.give_name(edit db, "third", "Cy") fails _
}

test "of two people who take a name at the same moment, just one gets it" with scenarios {
  is_invited = each(false, true)
  play(() => {
    admin = signed_in("admin")
    racing = [
      anonymous().new_call(joining("Di", "di", code_for("di"))),
      if is_invited {
        admin.new_call(inviting("Di", "diana"))
      } else {
        anonymous().new_call(joining("Di", "diana", code_for("diana")))
      },
    ]

    simulate(only: [], () => {
      replies = tasks.map_index(2, i => racing[i].send())
      expect replies.map(it => it.status()).sorted() == [200, 400]
      expect replies.any(it => it.contains(refusal)) and everyone(admin) == ["Admin", "Di"]
    })
  })
}

test "Admin is taken before there's any admin, and each one from the settings gets it"
    with scenarios {
  scenarios.run(
    main.main,
    settings: scene_settings().filter(it => not it.starts_with("ADMIN")),
    () => {
      expect anonymous().send(joining("Admin", "mal", code_for("mal"))) fails e
        and e.message == refusal
      for user in ["first", "second"] {
        kill()
        start(["ADMIN_EMAIL={user}@example.com", "ADMIN_PASSWORD=a-password"])
      }

      expect everyone(signed_in("second")) == ["Admin", "Admin"]
    },
  )
}
