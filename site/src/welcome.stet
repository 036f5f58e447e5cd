// What a visitor sees: what the exchange is for, and the form to sign in.
import ./sign_in { SignInForm }

pub view Welcome() {
  <main class="welcome">
    <div class="pitch">
      <h1>
        <span class="fill">"Dirt Wanted,"</span> " " <span class="dig">"Dirt Available"</span>
      </h1>
      <p>
        "One site is digging earth out, and another needs fill. Find the days when both can move it, and agree the truckloads."
      </p>
    </div>
    <SignInForm/>
    <CrossSection/>
  </main>
}

// A cut through the floodplain, with a basin being dug, a truck, and a bank being raised by the
// river.
view CrossSection() {
  <svg viewBox="0 0 1200 190" preserveAspectRatio="xMidYMax slice" aria-hidden="true">
    <path class="water" d="M960 92h240v60H960z"/>
    <path class="topsoil" d="M0 80h190l50 62h170l50-62h510l60 56h110l60-56v110H0z"/>
    <path class="clay" d="M0 94h201l39 48h170l39-48h536l45 42h110l45-42h15v96H0z"/>
    <path class="sand" d="M0 156q300-12 600 0t600-4v38H0z"/>
    <path class="planned dig" d="M190 80h270"/>
    <path class="clay" d="M770 80l26-28h138l26 28z"/>
    <path class="planned fill" d="M796 52l30-32h78l30 32"/>
    <g class="truck">
      <path class="clay" d="M566 46q26-26 54 0z"/>
      <path d="M558 46h68v21h-68zM629 44h15l10 12v11h-25z"/>
      <circle cx="574" cy="72" r="8"/>
      <circle cx="593" cy="72" r="8"/>
      <circle cx="640" cy="72" r="8"/>
    </g>
  </svg>
}
