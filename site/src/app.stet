// The page. Each screen is a view with an address. To add one, write it in a file of its own and
// import that file here.
import calls { CallError }
import site
import ./account_screen
import ./gaps_screen
import ./home_screen
import ./invoice_screen
import ./invoices_screen
import ./layout { LobbyFrame, Shell }
import ./new_invoice_screen
import ./order_screen
import ./orders_screen
import ./payables_screen
import ./people_screen
import ./receiving_screen
import ./reset_screens
import ./sign_in { SignInForm }

// The page's settings, which an ordinary app leaves as they are.
const config = site.Config {}

// This takes a screen's place if there's no such address, or if a query that the screen awaits is
// refused.
view ErrorPage(error: CallError) at else in Shell {
  // If a session has just ended, the layout is already offering a sign-in.
  if error.kind is :signed_out and not Server.session_ended {
    <LobbyFrame><SignInForm/></LobbyFrame>
  } else {
    <div class="empty">
      <h2>{error.message}</h2><a class="button" href="/">"Back to your desk"</a>
    </div>
  }
}
