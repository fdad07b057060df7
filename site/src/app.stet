// The page. Each screen is a view with an address. Their files are imported here.
import calls { CallError }
import site
import ./layout { Layout }
import ./account_screen
import ./example_screen
import ./part_screen
import ./parts_screen
import ./people_screen
import ./reset_screens
import ./ship_screen
import ./ships_screen
import ./welcome { Welcome }

const config = site.Config {}

// This takes a screen's place if there's no such address, or if a query that the screen awaits is
// refused. In the second case the layouts around that screen stay.
view ErrorPage(error: CallError) at else in Layout {
  // If a session has just ended, the layout is already offering a sign-in.
  if error.kind is :signed_out and not Server.session_ended {
    <Welcome/>
  } else {
    <div class="stack refusal">
      if error.code == "waiting" {
        <Waiting/>
      } else {
        <h1>{error.message}</h1>
        <a href="/">"Go to the parts"</a>
      }
    </div>
  }
}

// The screen that was refused comes back by itself as soon as they're let in.
view Waiting() {
  <h1>"Waiting to be let in"</h1>
  <p>"You have an account. Ask your fleet superintendent to sign you on to your ship."</p>
  <a href="/example">"Meanwhile, try a replay on an example"</a>
}
