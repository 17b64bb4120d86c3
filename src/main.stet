// An HTTP service that tracks the fuel on refueling barges, and plans their trips. Any number of
// copies can share the database. NOTES.md has the rules that must always hold.

import cores
import keys
import settings
import system
import server/config
import server/db { Db }
import server/http
import ./access { Role }
import ./accounts
import ./batches
import ./database
import ./progress
import ./plans
import ./outlook
import ./orders
import ./crew
import ./barges
import ./core/fuel { Fuel }
import ./fleet
import ./plan_view
import ./plan_rows { Remainder }
import ./route_rules

fn add_routes(edit router: http.Router<Text>) {
  accounts.add_routes(edit router)
  batches.add_routes(edit router)
  barges.add_routes(edit router)
  crew.add_routes(edit router)
  orders.add_routes(edit router)
  outlook.add_routes(edit router)
  plans.add_routes(edit router)
  progress.add_routes(edit router)
  router.health("/healthz", () => true)
}

// HOSTS lists the names that the server answers to, and DATABASE_URL names the database.
fn main() {
  system.private_file_modes()  // so that this machine's other users can't read what it saves
  host = settings.host("HOST") else "127.0.0.1"
  port = settings.port("PORT") else 8080
  admin_token = Keys.get("ADMIN_TOKEN") else fail config.invalid("ADMIN_TOKEN", "it isn't set")
  if not keys.has_min_size(admin_token, 16) {
    fail config.invalid("ADMIN_TOKEN", "it's under 16 bytes, so it could be guessed")
  }

  http_config = http.Config { max_body: 65_536, staff_role: Int(Role.operator) }

  // Check the settings first, since a migration can't be undone.
  http_config.validate(host)

  // Transactions behave as if they ran one at a time, across all copies of the server. So what a
  // handler has checked is still true when it commits.
  var opened = db.open_from_settings(db.all_serializable())
  opened.migrate<database.Migrations>()

  // Up to four cores serve requests. They share what's created above, and the database's
  // connections. Each has its own copy of anything that's created inside this call
  // (`stet doc SERVICE.cores`).
  cores.each(config.core_count(port), _ => {
    with Db = opened {
      http.serve(
        host,
        port,
        http_config,
        request => access.sign_in(request, admin_token),
        http.json_errors,
        add_routes,
      )
    }
  })
}

// ## What every route has to do, including those that are added later

// A claim about the whole program has to be in this file. route_rules.stet spells out each rule.
claim before fleet.save_fuel(change: change) inside db.change { route_rules.is_worked_out(change) }

claim before fleet.save_fuel(change: change) inside db.change { route_rules.keeps_traces(change) }

claim before fleet.save_fuel(change: change) inside db.change {
  route_rules.is_correctable_only_if_measured(change)
}

claim before fleet.save_fuel(change: change) inside db.change {
  route_rules.is_amendable_only_if_reported(change)
}

claim before fleet.save_fuel(change: change) inside db.change { route_rules.is_locked(change) }

claim before plan_rows.insert_steps(checked: checked) inside db.change {
  route_rules.has_passed(checked)
}

claim before Remainder.book(remainder, metered_kg: kg) inside db.change, plan_view.view {
  route_rules.is_checked_or_metered(remainder, kg)
}

claim before Remainder.book(remainder, metered_kg: kg) inside db.change, plan_view.view {
  route_rules.is_unchanged_or_metered(remainder, kg)
}

claim before Remainder.book(remainder) inside db.change, plan_view.view {
  route_rules.knows_marks_of_loads(remainder)
}

// No route has a way around those.
claim never uses Fuel.cleaned except [crew.clean]
claim never uses access.barges_for_crew except [fleet.change_total]
claim never uses access.compartments_for_crew except [fleet.save_fuel]
claim never uses access.compartments_for_terminal except [fleet.raise_sulfur]
claim never uses access.steps_for_crew except [progress.finish_step, progress.amend_step]
claim never uses access.steps_for_scheduler except [plan_rows.insert_steps]
