// Follows failed meters through the factory's verdicts to a replacement or a credit. Any number of
// copies can share the database. schema/ has the tables, and access.stet says who may do
// what. NOTES.md lists the rules that must always hold.

import cores
import keys
import settings
import system
import server/config
import server/db { Db }
import server/http
import ./access { Role }
import ./accounts
import ./batches
import ./boxes
import ./claims
import ./contracts
import ./database
import ./failures
import ./fields
import ./meters
import ./owed
import ./purchases
import ./receipts
import ./settlements
import ./verdicts

// Whichever route records a remedy or a labor payment, it goes through one of these two functions.
// The only other write to their tables removes a receipt's.
claim never uses access.settlements_for except [settlements.settle, settlements.reverse]
claim never uses access.labor_payments_for except [settlements.pay_labor, settlements.reverse]

// The facts that they go by were read in the same transaction, so they still hold at the commit.
claim before settlements.settle(_, _, settled, _, _) inside db.change {
  every each in settled {
    any claims.standings(_, _) returned stored { stored.has(each.found) }
  }
}

claim before settlements.pay_labor(_, _, paid, _, _, _) inside db.change {
  every found in paid {
    any claims.standings(_, _) returned stored { stored.has(found) }
  }
}

// The day that it arrived has been checked against each claim's box and today's date.
claim before settlements.settle(_, _, settled, received_on, _) inside db.change {
  every each in settled {
    any fields.check_day(_, day, earliest, _) returned _ {
      day == received_on and each.found.shipped_on == earliest
    }
  }
}

claim before settlements.pay_labor(_, _, paid, _, received_on, _) inside db.change {
  every found in paid {
    any fields.check_day(_, day, earliest, _) returned _ {
      day == received_on and found.shipped_on == earliest
    }
  }
}

fn add_routes(edit router: http.Router<Text>) {
  accounts.add_routes(edit router)
  contracts.add_routes(edit router)
  batches.add_routes(edit router)
  purchases.add_routes(edit router)
  meters.add_routes(edit router)
  failures.add_routes(edit router)
  claims.add_routes(edit router)
  boxes.add_routes(edit router)
  verdicts.add_routes(edit router)
  settlements.add_routes(edit router)
  receipts.add_routes(edit router)
  owed.add_routes(edit router)
  router.health("/healthz", () => true)
}

// HOSTS lists the names that the server answers to, and DATABASE_URL names the database.
fn main() {
  system.private_file_modes()  // so that this machine's other users can't read what it saves
  host = settings.host("HOST") else "127.0.0.1"
  port = settings.port("PORT") else 8080
  admin_token = Keys.get("ADMIN_TOKEN") else fail config.invalid("ADMIN_TOKEN", "it isn't set")
  if not keys.has_min_size(admin_token, 16) {
    fail config.invalid("ADMIN_TOKEN", "it's under 16 bytes, so it could be guessed")
  }

  http_config = http.Config { max_body: 65_536, staff_role: Int(Role.admin) }

  // Check the settings first, since a migration can't be undone.
  http_config.validate(host)

  // Transactions behave as if they ran one at a time, across all copies of the server. So what a
  // handler has checked is still true when it commits.
  var opened = db.open_from_settings(db.all_serializable())

  // A long write would lose to short ones on every try, so they wait while it runs alone. That only
  // happens if it takes less than this, and the longest receipt takes 7 to 10 seconds.
  opened.max_write_pause = 15s
  opened.migrate<database.Migrations>()

  // Up to four cores serve requests. They share what's created above, and the database's
  // connections.
  cores.each(config.core_count(port), _ => {
    with Db = opened {
      http.serve(
        host,
        port,
        http_config,
        request => access.sign_in(request, admin_token),
        http.json_errors,
        add_routes,
      )
    }
  })
}
