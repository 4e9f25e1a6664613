// What a visitor sees.
import icons { Icon }
import ./how_to_play { HowToPlay }
import ./sign_in { SignInForm }

pub view Welcome() {
  <main class="flow welcome">
    <div class="halves">
      <section class="pitch">
        <p class="eyebrow">"A weekly contest for testers"</p>
        <h1>"Catch the Planted Bugs"</h1>
        <p class="muted">
          "One small rulebook, many faulty copies, and only a few test cases a day. Where will you aim them?"
        </p>
        <p class="specimen">
          <Icon name={icons.bug}/>
          <span>"Parcels up to " <del>"10"</del> " " <ins>"11"</ins> " kg cost $9"</span>
        </p>
      </section>
      <SignInForm/>
    </div>
    <HowToPlay/>
  </main>
}
