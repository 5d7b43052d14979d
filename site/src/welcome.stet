// What a visitor sees: how the forum works, and the way in.
import icons { Icon }
import ./sign_in { SignInForm }

pub view Welcome() {
  <main class="welcome">
    <div class="stack">
      <p class="name"><Icon name={icons.heart_handshake}/>"Vouch"</p>
      <h1>"Everyone was new here once."</h1>
      <p class="lead">"A forum where the regulars hold the door open."</p>
      <ol>
        <li>
          <strong>"Say hello."</strong>
          "Your first posts wait for a moderator."
        </li>
        <li>
          <strong>"Find a sponsor."</strong>
          "When a regular vouches for you, you skip the queue, and they take the risk."
        </li>
        <li>
          <strong>"Pass it on."</strong>
          "Once five of your posts have stood for a week, you have two vouches of your own."
        </li>
      </ol>
    </div>
    <SignInForm/>
  </main>
}
