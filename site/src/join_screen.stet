// Where a rider joins a team, or starts one.
import router
import ../../src/teams
import ./layout { Field, Shell }
import ./presses { new_press }
import ./welcome { HowItWorks }

view JoinScreen() at "/join" in Shell {
  <title>"Find your team"</title>
  <header>
    <hgroup>
      <h1>"Find your team"</h1>
      <p>"Choose with care. Once you've logged or confirmed a link, you stay on that team."</p>
    </hgroup>
  </header>
  <div class="columns">
    <form
      class="card"
      on.submit={
        id = await Server.teams.join(form, _press: new_press())
        router.push("/teams/{id}")
      }
    >
      <h2>"Join a team"</h2>
      <p class="muted">"Ask a teammate for the code. It's on their team's screen."</p>
      <Field label="Join code" name="code" required autocomplete="off" autocapitalize="characters"/>
      <button class="primary">"Join the team"</button>
    </form>
    <form
      class="card"
      on.submit={
        id = await Server.teams.start(form, _press: new_press())
        router.push("/teams/{id}")
      }
    >
      <h2>"Start a team"</h2>
      <p class="muted">"You'll get a code to share with the friends who ride with you."</p>
      <Field label="Team name" name="name" required autocomplete="off"/>
      <button>"Start the team"</button>
    </form>
  </div>
  <HowItWorks/>
}
