// What a visitor sees: how the contest works, beside the form to sign in.
import icons { Icon }
import ./sign_in { SignInForm }

pub view Welcome() {
  <main class="welcome">
    <div class="banner stack">
      <hgroup>
        <h1>"Connect the City"</h1>
        <p>"Ride Accra's trotros, map where they go, and join the most stops into one network."</p>
      </hgroup>
      <TwoClusters/>
    </div>
    <SignInForm/>
    <HowItWorks/>
  </main>
}

// Two clusters, and the ride that would merge them.
view TwoClusters() {
  stops = [
    ("Kaneshie", 45, 100), ("Circle", 140, 100), ("Nima", 220, 50), ("Legon", 340, 50),
    ("Madina", 435, 50), ("Osu", 260, 130),
  ]

  <svg
    viewBox="0 15 480 130"
    role="img"
    aria-label="Two clusters of stops, and a ride that would merge them"
  >
    <polyline points="45,100 140,100 170,100 220,50 170,100 200,130 260,130" class="first"/>
    <polyline points="340,50 435,50" class="second"/>
    <polyline points="220,50 340,50" class="gap"/>
    for (name, x, y) in stops key name {
      <circle cx={x} cy={y} r="7"/>
      <text x={x} y={y - 16}>{name}</text>
    }
  </svg>
}

pub view HowItWorks() {
  <ol class="how-it-works">
    <Step icon={icons.bus_front} title="Ride and log">
      "Take a trotro between two stops, and log the link. It belongs to the first team to log it, in either direction."
    </Step>
    <Step icon={icons.badge_check} title="Get it confirmed">
      "It counts once a rider from another team travels it too. They earn a bonus point, and those settle a tie."
    </Step>
    <Step icon={icons.waypoints} title="Join it all up">
      "Your score is the number of stops in your largest cluster, each counted once. Link two clusters, and they merge."
    </Step>
  </ol>
}

view Step(icon: icons.Drawing, title: Str, children: view()) {
  <li>
    <h2><Icon name={icon}/>{title}</h2>
    <p class="muted">children()</p>
  </li>
}
