// A registry of traffic signal timing plans, on Postgres. Any number of copies can share the
// database. NOTES.md lists the rules that must always hold, and this is what keeps them:
// - An unsafe plan is never saved or approved. `versions.add` takes a `safety.SafePlan`, which is
//   proved to meet safety_spec.stet, and the claims below tie that to what the transaction has
//   read. database.stet checks the stored rows again.
// - Nobody approves their own work, or a copy of their timings. contributors.stet says whose work a
//   version is, and a claim below keeps them from reviewing it. database.stet checks both, and that
//   edits.stet has recorded each edit.
// - A saved plan never changes, and an approval never outlives the cycle, the crossings or the
//   conflicts that it was checked against. lapses.stet ends it, and database.stet insists.
// - A technician sees only approved versions. A statement can only reach them through
//   `access.versions`, and secrecy.tests looks for a reply that depends on any other.
// - Nobody acts with a token or a role that has been taken away. `access.standing_of` reads both in
//   the request's own transaction, and a write holds them until it commits. lost_access.tests tries
//   every route with a request on the way, and every write with one that's under way.
// - An upgrade takes no approved plan away. database.stet applies a new safety rule only to new
//   versions, and upgrade.tests starts the server on rows that break each one.
// - A retiming never takes effect in part, or with a plan that's unreviewed or unsafe.
//   activation.stet is one transaction, a claim below has it check each plan again, and
//   database.stet refuses an activation that leaves anything out.
// - Activation never undoes a later approval. in_force.stet lapses the version that's staged where
//   it puts another in force, and database.stet refuses an approval that leaves one.
// - A retiming is never thrown away by setting its own cycle. corridors.stet refuses that, and so
//   does database.stet.
// - A technician learns no retiming's cycle or timings before it's activated. `access.retimings`
//   and `access.versions` hide those, and secrecy.tests looks for a reply that depends on them.
// - A comparison never misses a difference or makes one up. changes.stet is proved to meet
//   changes_spec.stet. Its route is a query, so it can't save, and it takes both versions from
//   access.stet. Unless the caller names another, it's with the plan that was last in force,
//   which model.tests checks for versions of every status. database.stet saves the layout that each
//   version is drafted under, and keeps that from changing.

import cores
import keys
import settings
import system
import server/config
import server/db { Db }
import server/http
import ./access { Bearer }
import ./accounts
import ./activation
import ./checks
import ./comparisons
import ./corridors
import ./database
import ./drafts
import ./in_force
import ./layouts
import ./phases
import ./reading
import ./refusals
import ./retimings
import ./reviews
import ./safety_spec { is_safe }
import ./timing { Site }
import ./versions

// A plan is saved only if it's safe at the site that the same transaction has read. In a retiming,
// which it has to have read as open, that's with the retiming's cycle.
claim before versions.add(_, _, plan, saved_in) inside db.change {
  any layouts.site_of(_, _, _) returned site {
    site.intersection_id == plan.site.intersection_id and match saved_in {
      none => site.cycle == plan.site.cycle and is_safe(plan.timing, site)
      some(retiming) => retimings.find(_, _, _) returned retiming
        and retiming.status == :open
        and retiming.cycle == plan.site.cycle
        and is_safe(plan.timing, Site { ..site, cycle: retiming.cycle })
    }
  }
}

claim never uses access.phases_to_add except [versions.add]

// A review is saved only for a submitted version that the reviewer has no part in. It's an approval
// only if the timings, as that transaction read them back, are safe at their intersection's site,
// with their retiming's cycle if they have one.
claim before reviews.record(reviewer, _, version, new) inside db.change {
  versions.find(_, _, _) returned version
    and version.status == :submitted
    and not version.contributor_ids.has(reviewer.id)
    and if new.decision == :approve {
      any phases.timing_of(_, _, asked) returned timing {
        asked == version and any layouts.site_of(_, _, _) returned site {
          site.intersection_id == version.intersection_id and match version.retiming_id {
            none => is_safe(timing, site)
            some(id) => any retimings.find(_, _, sought) returned retiming {
              sought == id and is_safe(timing, Site { ..site, cycle: retiming.cycle })
            }
          }
        }
      }
    }
}

claim never uses access.reviews_to_add except [reviews.record]

// A staged version is approved only if no intersection is missing from an open retiming, and if its
// timings, as that transaction read them back, are safe at their intersection's site.
claim before in_force.by_activation(_, _, version) inside db.change {
  (any retimings.missing_from(_, _, retiming) returned missing {
    retiming.status == :open and missing.is_empty()
  })
    and any phases.timing_of(_, _, asked) returned timing {
      asked == version and any layouts.site_of(_, _, _) returned site {
        site.intersection_id == version.intersection_id and is_safe(timing, site)
      }
    }
}

fn add_routes(edit router: http.Router<Bearer>) {
  accounts.add_routes(edit router)
  corridors.add_routes(edit router)
  layouts.add_routes(edit router)
  checks.add_routes(edit router)
  drafts.add_routes(edit router)
  reviews.add_routes(edit router)
  retimings.add_routes(edit router)
  activation.add_routes(edit router)
  reading.add_routes(edit router)
  comparisons.add_routes(edit router)
  router.health("/healthz", () => true)
}

// HOSTS lists the names that the server answers to, and DATABASE_URL names the database.
pub fn main() {
  system.private_file_modes()  // so that this machine's other users can't read what it saves
  host = settings.host("HOST") else "127.0.0.1"
  port = settings.port("PORT") else 8080
  admin_token = Keys.get("ADMIN_TOKEN") else fail config.invalid("ADMIN_TOKEN", "it isn't set")
  if not keys.has_min_size(admin_token, 16) {
    fail config.invalid("ADMIN_TOKEN", "it's under 16 bytes, so it could be guessed")
  }

  http_config = http.Config { max_body: 65_536, staff_role: access.admin_rank }

  // Check the settings first, since a migration can't be undone.
  http_config.validate(host)

  // Transactions behave as if they ran one at a time, across all copies of the server. So what a
  // handler has checked is still true when it commits.
  var opened = db.open_from_settings(db.all_serializable())
  opened.migrate<database.Migrations>()

  // Up to four cores serve requests. They share what's created above, and the database's
  // connections. Each has its own copy of anything that's created inside this call
  // (`stet doc SERVICE.cores`).
  cores.each(config.core_count(port), _ => {
    with Db = opened {
      http.serve(
        host,
        port,
        http_config,
        request => access.sign_in(request, admin_token),
        refusals.respond,
        add_routes,
      )
    }
  })
}
