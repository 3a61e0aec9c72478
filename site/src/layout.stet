// What's around every screen.
import calls
import ./getting_in { GettingIn }
import ./save_notices { SaveNotices }
import ./server/api

task end_token { await calls.at_sign_out(() => await Server.api.log_out()) }

pub view Frame(children: view()) {
  <div class="frame">
    <SaveNotices/>
    children()
  </div>
}

// The screens of someone who's logged in.
pub view Layout(children: view()) in Frame {
  live account = await Server.api.account()

  if Server.session_ended {
    <GettingIn/>
  } else {
    <header>
      <strong>"Cells Under Scarce Light"</strong>
      <nav>
        <a href="/">"My dishes"</a>
        if @account.is_instructor { <a href="/class/results">"Results"</a> }
      </nav>
      <span class="account">{@account.name}</span>
      <button on.click={Server.sign_out("/")}>"Log out"</button>
    </header>
    children()
  }
}
