// The page. Each screen is a view with an address, in one of the files that's imported here.
import calls { CallError }
import router
import site
import ../../src/account
import ./layout { Layout, Shell }
import ./account_screen
import ./neighborhood_screen
import ./owner_forms
import ./owner_screen
import ./owners_screen
import ./pairs_screen
import ./people_screen
import ./phone { BrowserPhone, Phone }
import ./progress_screen
import ./reset_screens
import ./visits_screen
import ./welcome { Welcome }

// A draft of an owner's form has their address, so it mustn't wait there for the device's next
// user.
const config = site.Config { permissions: [:feature(:geolocation)], erase_unsent_at_sign_out: true }

with Phone = BrowserPhone {}

// Sends each person to the screen where their work starts.
view Home() at "/" in Shell {
  live me = await Server.account.me()

  task go {
    if @me.role is :field_worker {
      router.replace("/visits")
    } else {
      router.replace("/neighborhoods")
    }
  }
}

// This takes a screen's place if there's no such address, or if a query that the screen awaits is
// refused.
view ErrorPage(error: CallError) at else in Layout {
  // If a session has just ended, the layout is already offering a sign-in.
  if error.kind is :signed_out and not Server.session_ended {
    <Welcome/>
  } else {
    <main class="flow narrow">
      <h1>{error.message}</h1>
      <a href="/">"Back to the study"</a>
    </main>
  }
}
