// What a visitor sees in place of any screen that needs an account.
import ./house_rules { HouseRules }
import ./pieces { Cube }
import ./sign_in { SignInForm }

pub view Welcome() {
  <main class="welcome">
    <div class="board">
      <div class="stack">
        <Cube face={64} class="big" aria-hidden="true"/>
        <h1>"Backgammon Café"</h1>
        <p>"The regulars' match book. Every game, every double, and who was right to accept it."</p>
      </div>
    </div>
    <div class="door stack">
      <SignInForm/>
      <HouseRules has_referee={true}/>
    </div>
  </main>
}
