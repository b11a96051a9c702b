// What a visitor sees.
import ./sign_in { SignInForm }

pub view Welcome() {
  <main class="welcome">
    <div class="stack">
      <h1>"Wells in Pairs"</h1>
      <p class="muted">
        "The recruiting book for a study of why Jakarta is sinking. Each pair is one shallow well and one deep well, in the same neighborhood."
      </p>
      <Street/>
    </div>
    <SignInForm/>
  </main>
}

// A slice through a street, down to the deep aquifer.
view Street() {
  <svg class="ground" viewBox="0 0 400 220" aria-hidden="true">
    <rect class="sky" width="400" height="220"/>
    <path
      class="buildings"
      d="M20 90V52l20-14 20 14v38zM70 90V58l18-12 18 12v32zM140 90V62l18-12 18 12v28zM205 90V30h36v60zM280 90V12h34v78zM320 90V36h28v54zM354 90V50h30v40z"
    />
    <path class="soil" d="M0 72Q200 96 400 72V220H0z"/>
    <path class="upper-aquifer" d="M0 100Q200 118 400 100V220H0z"/>
    <path class="clay" d="M0 124Q200 138 400 124V220H0z"/>
    <path class="lower-aquifer" d="M0 180Q200 186 400 180V220H0z"/>
    <path class="tie" d="M123 95h137"/>
    <rect class="shallow" x="118" y="74" width="10" height="48" rx="4"/>
    <rect class="deep" x="255" y="74" width="10" height="132" rx="4"/>
    <text x="136" y="123">"Shallow well"</text>
    <text x="273" y="205">"Deep well"</text>
  </svg>
}
