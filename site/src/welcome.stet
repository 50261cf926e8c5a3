// What a visitor sees, at whatever address they came to.
import router
import ../../share/beef { StandardClass }
import ./sign_in { SignInForm }
import ./steer { Steer }

pub view Welcome() {
  <main class="welcome">
    <div class="stack">
      <Steer
        percents={Map.of(StandardClass.all, it => (it.class, 100))}
        label="A butcher's chart of a steer"
      />
      <h1>"Our Share of the Steer"</h1>
      <p class="pitch">
        "One freezer list for the households that bought beef together. Everyone gets their share of the ribeyes, and not just of the pounds."
      </p>
    </div>
    <div class="stack">
      if router.segments() == ["join"] {
        <p class="alert primary sign-in">
          "You've been invited. Sign in or create an account, and you can join your household."
        </p>
      }
      <SignInForm/>
    </div>
  </main>
}
