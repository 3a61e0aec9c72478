// The page on which a whole round is played. Its tests are scenes with the real server, in src/.
import calls { CallError }
import ./dish_screen
import ./dishes_screen
import ./getting_in { GettingIn }
import ./layout { Layout }
import ./results_screen
import ./tree_screen

view Refused(error: CallError) at else in Layout {
  if error.kind is :signed_out {
    <GettingIn/>
  } else {
    <title>"Cells Under Scarce Light"</title>
    <main>
      <p class="refusal" role="alert">{error.message}</p>
    </main>
  }
}
