// The first screen after signing in, which sends anyone who has a job on to their desk.
import router
import ../../src/account
import ./layout { Shell }

view Home() at "/" in Shell {
  live profile = await Server.account.profile()

  task go_to_desk {
    restart on @profile

    if @profile.may.has(:handle_invoices) {
      router.replace("/payables")
    } else if @profile.may.has(:settle_gaps) {
      router.replace("/gaps")
    } else if @profile.may.has(:receive_goods) {
      router.replace("/receiving")
    }
  }

  <h1>"Welcome, {@profile.name}"</h1>
  if @profile.jobs.is_empty() {
    <div class="empty">
      if @profile.is_admin {
        <p>
          "Invite your buyers, warehouse staff and clerks. To see orders yourself, take a job too."
        </p>
        <a class="button primary" href="/people">"Set up your team"</a>
      } else {
        <p>"You don't have a job here yet. Ask an admin to give you one."</p>
      }
    </div>
  }
}
