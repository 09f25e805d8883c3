// What a visitor sees before they sign in.
import ./sign_in { SignInForm }

pub view Welcome() {
  <div class="welcome">
    <div class="stack">
      <p class="tags" aria-hidden="true">
        <span class="code">"M4UJ"</span>
        <span class="code">"D2XA"</span>
        <span class="code">"V4HE"</span>
      </p>
      <h1>"Is it the leaf, or whoever held the calipers?"</h1>
      <p class="muted">
        "Measure the same specimens again under fresh codes, with no earlier reading in sight. Then see how much of the variation comes from the people measuring."
      </p>
    </div>
    <SignInForm/>
  </div>
  <HowItWorks/>
}

pub view HowItWorks() {
  <section aria-label="How it works">
    <ol class="how">
      <li>
        <h2>"A helper codes"</h2>
        <p>"They list the specimens, and label them with new codes for every session."</p>
      </li>
      <li>
        <h2>"Partners measure blind"</h2>
        <p>"Each gets the codes in a shuffled order. A reading is sealed as soon as it's saved."</p>
      </li>
      <li>
        <h2>"Everyone finds out"</h2>
        <p>
          "Closing the study decodes it, and shows who reads high, who reads low and who wobbles."
        </p>
        <p><a href="/example">"See an example"</a></p>
      </li>
    </ol>
  </section>
}
