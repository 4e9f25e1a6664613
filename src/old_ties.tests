// No export opens a round that goes by points alone any more, so this file's server has a route
// that does. test/old_rounds.py uses data that an older build really saved.
import server/backend
import server/http { SignedIn }
import server/private_rows { Private }
import server/saved_state
import server/scenarios { wait }
import server/verbs { Verbs }
import ../share/templates { Template }
import ./history
import ./main { scene_settings }
import ./people
import ./planting
import ./round { Round }
import ./rounds
import ./routes
import ./setups { hals_round_by }
import ./state { database }
import ./steps { hosts, send_case, standings }

fn main() {
  with saved_state.Store = database.open(state.store_options) {
    people.add_first_admin()
    http.serve(
      "127.0.0.1",
      scenarios.port,
      routes.config(),
      routes.identify,
      backend.error_response,
      store: database.upkeep(),
      router => {
        routes.add(edit router)
        router.write("POST /old-round", open_old_round)
      },
    )
  }
}

fn open_old_round(caller: SignedIn<Text>) {
  database.change(caller, (db, tx) => {
    plan = Template.blank.plan()
    db.faults.insert(1, Private(tx.user_id, planting.plant(plan.rulebook, plan.fault_count, 1)))
    db.rounds.insert(1, Round { host_id: tx.user_id, plan, opened_at: tx.now })
  })
}

test "a round from before fewer cases won a tie keeps that rule under a new host" with scenarios {
  scenarios.run(main, settings: scene_settings().map(it => it[..]), () => {
    cast = hals_round_by(hal => { expect hal.post("/old-round", "").status() == 204 })
    cast.hand(cast.hal, "Hue")
    wait(24h)
    expect send_case(cast.bo, [10], "Pass").exposed == 1
    cast.hue.send(Server.rounds.close(1))
    expect hosts(cast.bo) == ("Hue", some("Hal"))
    expect standings(cast.bo) == ["Ann 1 30 2", "Bo 1 30 3"]
    expect cast.bo.send(Server.history.leaderboard()).map(it => "{it.name} {it.points} {it.wins}")
      == ["Ann 30 1", "Bo 30 1"]
  })
}
