// What a visitor sees.
import icons { Icon }
import ./sign_in { SignInForm }

pub view Welcome() {
  <main class="welcome">
    <div class="stack">
      <Icon name={icons.scale} class="emblem"/>
      <h1>"Pay only if you " <mark>"tip it"</mark></h1>
      <p class="lead">
        "The lab buys one instrument each term. Every group bids what each candidate is worth to it, and the highest total wins. Your group pays only if its bid changed the outcome."
      </p>
    </div>
    <SignInForm/>
  </main>
}
