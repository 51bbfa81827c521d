// What a visitor sees until they sign in.
import icons { Icon }
import ./layout { Brand }
import ./sign_in { SignInForm }

pub view Welcome() {
  <main class="welcome">
    <div class="stack">
      <Brand/>
      <h1>"First impressions, before the ending changes them."</h1>
      <ul class="steps">
        <li>
          <Icon name={icons.feather}/>
          <p><strong>"Share your chapters,"</strong> " and note which one reveals the twist."</p>
        </li>
        <li>
          <Icon name={icons.lock_keyhole}/>
          <p>
            <strong>"Readers unlock each one"</strong>
            " by rating the last and guessing what's coming. No peeking, and no second thoughts."
          </p>
        </li>
        <li>
          <Icon name={icons.chart_line}/>
          <p>
            <strong>"See where interest faded,"</strong>
            " where readers quit, and when they saw the twist coming."
          </p>
        </li>
      </ul>
    </div>
    <SignInForm/>
  </main>
}
