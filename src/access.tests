import calls { Edit, Seen }
import server/access_test { Customer }
import server/request_search
import server/scenarios { TestClient, anonymous, checkpoint }
import server/two_worlds
import ../share/wall { Wall }
import ./account { joined, mailed_code, signed_in }
import ./flags
import ./reset
import ./sample
import ./walls
import ./crews
import ./main { play }
import ./people { id_of, invited }
import ./scenes {
  build, crew_member, flag, lay_whole, open_site, order_correction, order_strip, set_out, survey,
}

// This fails if one crew can change another's wall, or a trainee can use what's only for
// instructors. It finds each export by itself, and the list has what the app is meant to share.
test "each route keeps crews apart" with scenarios {
  set_time_limit(5m)
  access_test.run(play, set_up_crew, [
    :shared("/_calls/account/join"),
    :shared("/_calls/reset/*"),
    :shared("/_calls/board/standings"),
    :shared("/_calls/history/entries"),
    :shared("/_calls/sheets/sheet"),
  ])
}

test "no request breaks a rule or panics" (seed: request_search.Seed) with scenarios {
  set_time_limit(5m)

  // These can't save on this site, and the next test's search has them do so.
  request_search.run(play, seed, set_up_crew, except: [
    "POST /_calls/people/withdraw",
    "POST /_calls/reset/set_password",
    "POST /_calls/sample/load",
  ])
}

test "no request breaks a rule or panics between courses" (seed: request_search.Seed)
    with scenarios {
  set_time_limit(5m)

  // The search above has these save, on a site that has crews at work.
  request_search.run(
    play,
    seed,
    set_up_empty_board,
    except: [
      "POST /_calls/crews/file",
      "POST /_calls/crews/update",
      "POST /_calls/flags/let_stand",
      "POST /_calls/flags/raise",
      "POST /_calls/people/set_role",
      "POST /_calls/walls/correct",
      "POST /_calls/walls/record",
      "POST /_calls/walls/record_whole",
      "POST /_calls/walls/strip",
    ],
    requests: 150,
  )
}

// This leaves the board empty, so that the samples can be loaded, and leaves invitations open.
fn set_up_empty_board(name: Str) -> Customer {
  (ida, since) = (signed_in("ida"), checkpoint())
  trainee = joined(name)
  for prefix in ["gone", "keen", "slow", "late"] {
    ida.send(Server.people.invite("{prefix}-{name}", "{prefix}-{name}@example.com", :trainee))
  }

  ida.send(Server.people.withdraw(id_of(ida, "gone-{name}")))

  // The search can't read mail, so each code is also shown to it in a reply, as a name.
  used_code = trainee.send(Server.account.rename(Edit.of(name, mailed_code("keen-{name}", since))))
  trainee.send(Server.reset.set_password(used_code, "a-password"))
  _ = trainee.send(Server.account.rename(Edit.of(used_code, mailed_code("slow-{name}", since))))

  ida.send(Server.sample.load())
  for crew in ida.send(Server.crews.list()) {
    if not crew.is_filed { ida.send(Server.crews.file(Seen.of(crew))) }
  }

  Customer { people: [trainee], staff: [ida] }
}

// These list what may be used, so that a route that's added later has to refuse them too. Name
// each route in full, since a `*` would let a new one through.
const for_visitors = """
  /_calls/account/join /_calls/account/sign_in /_calls/session /_calls/sign_out
  /_calls/reset/send_link /_calls/reset/set_password
  """

// The last two answer none to them. A query that reads the tables belongs here only if privacy.stet
// proves that it tells them nothing.
const for_those_waiting = """
  /_calls/account/my_name /_calls/account/rename /_calls/account/change_password
  /_calls/account/is_instructor /_calls/board/standings /_calls/sheets/own_crew
  """

// This is called for each of two crews, on one server. If the test can't make an export work, it
// prints a line to add here.
fn set_up_crew(name: Str) -> Customer {
  (ida, waiting, signed_out) = (signed_in("ida"), joined("new-{name}"), joined("old-{name}"))
  expect signed_out.post("/_calls/sign_out", "").status() == 204
  crew_id = set_out(ida, "Crew {name}", planned: 3)
  trainee = crew_member(name, crew_id)
  (leaver, leaver_id) = invited("left-{name}", :instructor)
  ida.send(Server.people.place(leaver_id, crew_id))
  build(trainee, crew_id, Wall { near: 3, far: 1 })
  ida.send(Server.people.invite("gone-{name}", "gone-{name}@example.com", :trainee))
  ida.send(Server.people.withdraw(id_of(ida, "gone-{name}")))
  for line in [1, 3] { _ = flag(trainee, crew_id, line) }
  ida.send(Server.flags.let_stand(crew_id, 1))
  order_strip(ida, crew_id, 2)
  order_correction(ida, crew_id, :near, 1)
  expect lay_whole(trainee, survey(trainee, crew_id), 1)
  Customer {
    people: [trainee],
    staff: [copy ida],
    staff_only: [
      "/_calls/crews/*", "/_calls/flags/let_stand", "/_calls/people/*", "/_calls/sample/*",
      "/_calls/walls/correct", "/_calls/walls/strip",
    ],
    refused: [
      (signed_out, "/_calls/* except {for_visitors}"),
      (waiting, "/_calls/* except {for_visitors} {for_those_waiting}"),
    ],
    leavers: [(leaver, ida.new_call(Server.people.set_disabled(leaver_id, true)))],
  }
}

// The tests below play a scene twice, changing only a secret, and fail if any route then sends an
// outsider something different.

test "nobody outside the course can tell what's happening on a wall" with scenarios {
  set_time_limit(5m)
  two_worlds.run(play, worlds => {
    (site, waiting) = (open_site(), joined("cy"))
    build(site.ann, site.gate, Wall { near: 2 })
    seen = Seen.of(survey(site.ida, site.gate))
    _ = worlds.secretly_either(
      owner: site.ida,
      outsiders: [waiting, anonymous()],
      () => site.ida.post_call(Server.walls.strip(seen, 1, "Running joint")),
      () => site.ida.post_call(Server.walls.strip(seen, 0, "Traced stones")),
    )

    try_to_load_samples([waiting, anonymous()])
  })
}

test "nobody outside the course can tell what's been flagged or corrected" with scenarios {
  set_time_limit(5m)
  is_correcting = each(false, true)
  two_worlds.run(play, worlds => {
    (site, waiting) = (open_site(), joined("cy"))
    build(site.ann, site.gate, Wall { near: 2 })
    seen = Seen.of(survey(site.ida, site.gate))
    owner = if is_correcting { copy site.ida } else { copy site.ann }
    _ = worlds.secretly_either(
      owner: owner,
      outsiders: [copy waiting, anonymous()],
      () => if is_correcting {
        owner.post_call(Server.walls.correct(seen, :near, 1, "Slip"))
      } else {
        owner.post_call(Server.flags.raise(site.gate, 1))
      },
      () => if is_correcting {
        owner.post_call(Server.walls.correct(seen, :near, 0, "Glove"))
      } else {
        owner.post_call(Server.flags.raise(site.gate, 2))
      },
    )

    for line in 1..=3 { _ = waiting.post_call(Server.flags.raise(site.gate, line)) }
    try_to_load_samples([waiting, anonymous()])
  })
}

// Outsiders guess with each word of the scene, so a secret name has to be a single word.
test "nobody outside the course can learn a name, or test a guess at one" with scenarios {
  set_time_limit(5m)
  whose = each("ann", "Instructor", "di")
  two_worlds.run(play, worlds => {
    (site, waiting, also_waiting) = (open_site(), joined("cy"), joined("di"))
    owner = match whose {
      "ann" => copy site.ann
      "di" => also_waiting
      else => copy site.ida
    }

    _ = worlds.secretly_either(
      owner: owner,
      outsiders: [waiting, anonymous()],
      () => owner.post_call(Server.account.rename(Edit.of(whose, "Airey"))),
      () => owner.post_call(Server.account.rename(Edit.of(whose, "Alder"))),
    )

    // This puts copies of the names on a sheet.
    build(site.ann, site.gate, Wall { near: 2 })
    _ = flag(site.ann, site.gate, 1)
    site.ida.send(Server.flags.let_stand(site.gate, 1))
    order_strip(site.ida, site.gate, 1)

    // Taking a name is a guess too. The guesser gives it up, or it would be in both worlds.
    guesser = joined("Airey")
    for (was, now) in [("Airey", "zed"), ("zed", "Airey"), ("Airey", "zed")] {
      expect guesser.send(Server.account.rename(Edit.of(was, now))) == now
    }

    try_to_load_samples([waiting, anonymous()])
  })
}

test "only an instructor can tell what a trainee's email address is" with scenarios {
  set_time_limit(5m)
  two_worlds.run(play, worlds => {
    site = open_site()
    _ = worlds.secretly_either(
      owner: site.ida,
      outsiders: [copy site.bo, anonymous()],
      () => site.ida.post_call(Server.people.invite("Cy", "cy@example.com", :trainee)),
      () => site.ida.post_call(Server.people.invite("Cy", "cyd@example.com", :trainee)),
    )

    build(site.bo, site.gate, Wall { near: 1 })
    try_to_load_samples([copy site.bo, anonymous()])
  })
}

// Nobody can load them on a board that has a crew, so `two_worlds` finds no example to copy.
fn try_to_load_samples(outsiders: [TestClient]) {
  for outsider in outsiders {
    expect outsider.send(Server.sample.load()) fails e and e.kind is :forbidden | :signed_out
  }
}
