// Joining and logging in.
import ./fate { fate_of }
import ./server/api

pub view GettingIn() {
  var is_joining = false
  var name = ""
  var password = ""
  var code = ""
  var refusal: Text? = none

  fn send() {
    @refusal = none
    was_joining = @is_joining
    fate = {
      if was_joining {
        await Server.api.join(@name, @password, @code)
      } else {
        await Server.api.log_in(@name, @password)
      }
    } catch error {
      fate_of(error)
    }

    @password = ""
    @refusal = match fate {
      :done => none
      :refused(sentence) | :not_now(sentence) => sentence
      :unknown if was_joining => "No reply came, but you may have joined. Try logging in."
      :unknown => "No reply came. Try again."
    }
  }

  <title>"Log in to Cells Under Scarce Light"</title>
  <main class="getting-in">
    <h1>"Cells Under Scarce Light"</h1>
    <p>"Follow a dish of dividing cells, with as little light as you can."</p>
    <form class="card" on.submit={await send()}>
      <h2>
        if @is_joining { "Join the class" } else { "Welcome back" }
      </h2>
      if Server.session_ended { <p>"Your session has ended. Log in again to go on."</p> }
      <label>"Name" <input autocomplete="username" autofocus value={edit @name}/></label>
      <label>
        "Password"
        <input
          type="password"
          autocomplete={if @is_joining { "new-password" } else { "current-password" }}
          value={edit @password}
        />
      </label>
      if @is_joining {
        <label>
          "Joining code, if you have one" <input autocomplete="off" value={edit @code}/>
        </label>
      }
      if @refusal is some(sentence) { <p class="refusal" role="alert">{sentence}</p> }
      <button class="primary">
        if @is_joining { "Join" } else { "Log in" }
      </button>
    </form>
    <button
      class="quiet"
      on.click={
        @is_joining = not @is_joining
        @refusal = none
      }
    >
      if @is_joining { "Already a member? Log in" } else { "New here? Join" }
    </button>
  </main>
}
