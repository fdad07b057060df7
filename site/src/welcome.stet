// What a visitor sees in place of any screen that needs an account.
import ./sign_in { SignInForm }

// The lengths of the bars in the picture, in percent. Its interval is at 55.
const pictured_lives = [96, 84, 77, 66, 61, 47, 33]

pub view Welcome() {
  <main class="welcome">
    <div class="dark pitch">
      <h1>"Change It Before It Fails"</h1>
      <p>
        "Sister ships pool the lives of their spare parts. Try a replacement interval, and see the breakdowns it would have prevented and the good hours it would have cost."
      </p>
      <div class="picture" aria-hidden="true">
        for length in pictured_lives {
          <span class={if length > 55 { "prevented" } else { "not_prevented" }}>
            <span class="used" style.width="{min(length, 55)}%"></span>
            <span class="thrown-away" style.width="{max(length - 55, 0)}%"></span>
          </span>
        }
      </div>
      <a href="/example">"Try it on an example"</a>
    </div>
    <div class="entrance"><SignInForm/></div>
  </main>
}
