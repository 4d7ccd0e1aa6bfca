// What a visitor sees: what the app is for, and the form to sign in.
import icons { Icon }
import ./sign_in { SignInForm }

pub view Welcome() {
  <main class="welcome">
    <div class="stack">
      <p class="product"><Icon name={icons.cog}/>"Replacement Parts Catalog"</p>
      <h1>"That part number disappeared years ago."</h1>
      <p class="muted">
        "Paste in your old parts list. Get back the current parts, the packs to order, and every step that led there."
      </p>
      <ol aria-label="An example">
        <li><del class="part-number">"12 × BRG-204"</del>"On your list"</li>
        <li><del class="part-number">"12 × BRG-6204-Z"</del>"Renumbered, then replaced"</li>
        <li>
          <span class="part-number">"12 × BRG-6204-2RS"</span>"Order 2 packs of 10, with 8 spare"
        </li>
      </ol>
    </div>
    <SignInForm/>
  </main>
}
