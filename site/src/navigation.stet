// The links to the screens that this person may use, with a count of what's waiting on each desk.
import icons { Icon }
import router
import ../../src/account { Profile }
import ../../src/desks { Workload }

pub view Navigation(profile: Profile, waiting: Workload) {
  <nav>
    if profile.may.has(:handle_invoices) {
      <NavLink section="payables" count={waiting.to_release}>
        <Icon name={icons.banknote}/>"Payables"
      </NavLink>
    }
    if profile.may.has(:settle_gaps) {
      <NavLink section="gaps" count={waiting.to_settle}>
        <Icon name={icons.scale}/>"Price gaps"
      </NavLink>
    }
    if profile.may.has(:receive_goods) {
      <NavLink section="receiving" count={waiting.shortages}>
        <Icon name={icons.truck}/>"Receiving"
      </NavLink>
    }
    if not profile.jobs.is_empty() {
      <NavLink section="orders"><Icon name={icons.clipboard_list}/>"Orders"</NavLink>
    }
    if profile.sees_money {
      <NavLink section="invoices"><Icon name={icons.receipt_text}/>"Invoices"</NavLink>
    }
    if profile.is_admin {
      <NavLink section="people"><Icon name={icons.users}/>"People"</NavLink>
    }
  </nav>
}

view NavLink(section: Str, count: Int = 0, children: view()) {
  <a href="/{section}" aria-current={if router.segments().first() == section { "page" }}>
    children()
    if count > 0 { " "<span class="badge primary waiting">"{count}"</span> }
  </a>
}
