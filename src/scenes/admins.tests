// Adding and replacing the admin, which only a start does.
import json
import random
import server/scenarios { TestClient, anonymous, start }
import ../main { restart_with_admin, start_with_earlier_account, with_server }
import ../routes/accounts
import ./steps {
  Role, add_history, log_in, new_moderator, role_of, send_password, sign_up, war_of, warn_both,
}

test "if the admin leaves, their name gives no rights, and a new name adds another admin"
    with scenarios {
  with_server(() => {
    expect log_in("boss").delete("/me").status() == 204
    stranger = sign_up("boss")
    scenarios.kill()
    start([])
    expect stranger.get("/disputes?page=Tea").status() == 403

    restart_with_admin("chief")
    _ = sign_up("pat")
    expect log_in("chief").put("/moderators/pat", "").status() == 204
  })
}

test "a replaced admin is an ordinary member, until the new one appoints them" with scenarios {
  with_server(() => {
    (boss, pat) = (log_in("boss"), new_moderator("pat.smith"))
    _ = sign_up("@pat")
    add_history("Tea", war_of(4))
    expect warn_both(boss).status() == 201
    ruled = boss.get("/rulings?page=Tea").body

    since = scenarios.checkpoint()
    restart_with_admin("chief")
    for session in [boss, log_in("boss")] {
      expect session.get("/rankings").status() == 200
      for path in ["/queue", "/disputes?page=Tea", "/rankings?editor=ann"] {
        expect session.get(path).status() == 403
      }

      expect session.put("/moderators/@pat", "").status() == 403
    }

    expect since.was_logged("pat.smith") and not since.was_logged("@pat")
    chief = log_in("chief")
    for moderator in [chief, pat] { expect moderator.get("/queue").status() == 200 }
    expect chief.get("/rulings?page=Tea").body == ruled

    restart_with_admin("boss")
    expect boss.get("/queue").status() == 403
    expect chief.put("/moderators/boss", "").status() == 204
    expect boss.get("/queue").status() == 200
    expect boss.put("/moderators/@pat", "").status() == 403
  })
}

test "if the old admin's account is gone, replacing the new one logs the moderators"
    with scenarios {
  with_server(() => {
    _ = new_moderator("pat.smith")
    restart_with_admin("chief")
    (chief, mo) = (log_in("chief"), sign_up("mo"))
    for name in ["boss", "mo"] { expect chief.put("/moderators/{name}", "").status() == 204 }
    expect chief.delete("/me").status() == 204

    moderators = ["boss", "pat.smith", "mo"]
    since_leaving = scenarios.checkpoint()
    restart_with_admin("dee")
    dee = log_in("dee")
    expect role_of(dee) == :admin and role_of(mo) == :moderator
    expect not moderators.any(name => since_leaving.was_logged(json.quote(name)))

    since_dee = scenarios.checkpoint()
    restart_with_admin("eve")
    lines = since_dee.log_lines()
    expect lines.any(line => line.contains("demoting") and line.contains(`"dee"`))
    for name in moderators {
      expect lines.any(line => line.contains("a moderator") and line.contains(json.quote(name)))
    }

    expect dee.get("/queue").status() == 403
    expect log_in("eve").delete("/moderators/mo").status() == 204
    expect mo.get("/queue").status() == 403
  })
}

data ModelMember { role: Role, session: TestClient }

fn admins_among(people: Map<Text, ModelMember>) -> List<Text> {
  people.keys().filter(name => people[name].role is :admin)
}

// The name may be new, an admin's or another member's, in either case, or it may be left out.
fn restart_model(edit people: Map<Text, ModelMember>, setting: Str) {
  (name, since) = (setting.lower_ascii(), scenarios.checkpoint())
  restart_with_admin(setting)
  if not name.is_empty() and not people.has(name) {
    people[name] = ModelMember { role: :admin, session: log_in(setting) }
  }

  admins = admins_among(people)
  replaced = if admins.has(name) { admins.filter(admin => admin != name) } else { [] }
  for admin in replaced { people[admin].role = :reader }
  for other, member in people {
    if member.role is :moderator {
      expect since.log_lines().any(line => line.lower_ascii().contains(json.quote(other)))
        == not replaced.is_empty()
    }
  }
}

test "after any starts and appointments, each session has just its member's role" (seed: u64)
    with scenarios {
  with_server(() => {
    start_with_earlier_account("chief", accounts.admin_role)
    var rng = random.new(seed), people = Map<Text, ModelMember>()
    for name in ["boss", "chief"] {
      people[name] = ModelMember { role: :admin, session: log_in(name) }
    }

    people["mia"] = ModelMember { role: :reader, session: sign_up("mia") }
    admin_names = ["", "boss", "BOSS", "chief", "mia", "dee", "Dee", "eve@example.org"]
    for _ in 0..8 {
      if rng.below(2) == 0 {
        restart_model(edit people, admin_names[rng.below(admin_names.size)])
      } else {
        (admin, name) = (admins_among(people)[0], people.keys()[rng.below(people.size)])
        (method, role) = if rng.below(3) == 0 {
          ("DELETE", Role.reader)
        } else {
          ("PUT", Role.moderator)
        }

        status = people[admin].session.call(method, "/moderators/{name}", "").status()
        expect status == if people[name].role is :admin { 403 } else { 204 }
        if status == 204 { people[name].role = role }
      }

      for _, member in people { expect role_of(member.session) == member.role }
    }
  })
}

test "a start that can't save a demotion doesn't serve" with scenarios {
  with_server(() => {
    start_with_earlier_account("chief", accounts.admin_role)
    boss = log_in("boss")
    scenarios.kill()
    scenarios.set_disk_fault(:full)
    since = scenarios.checkpoint()
    start(["ADMIN_NAME=chief"])
    expect anonymous().get("/healthz").end is :refused
    expect since.exit_codes() == [1]

    scenarios.set_disk_fault(:ok)
    start([])
    expect role_of(boss) == :reader
  })
}

test "whatever fails as an admin is replaced, the server doesn't serve with two" with scenarios {
  with_server(() => {
    (boss, mia) = (log_in("boss"), new_moderator("mia"))
    simulate(() => restart_with_admin("chief"))

    // A fault can keep the new admin from being added, and then no role changes.
    login = send_password("/login", "chief")
    expect role_of(boss) == if login.status() == 200 { Role.reader } else { Role.admin }

    restart_with_admin("chief")
    expect [log_in("chief"), mia, boss].map(it => role_of(it)) == [:admin, :moderator, :reader]
  })
}
