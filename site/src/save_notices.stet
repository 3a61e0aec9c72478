// Stet takes any mutation that returns to have saved something, and may say so in a notice. Ours
// return a Fate whatever happened, so those notices get words that don't say it.
import notices { Buttons, Notices }

// Every other notice passes over this, and is shown as usual. A dialog needs one of its own.
pub view SaveNotices() {
  <Notices status class="save-notices">
    view show(notice) {
      if notice.kind is :saved_but_out_of_date | :saved {
        <p>
          if notice.kind is :saved {
            "That request has ended. Check the page for what became of it. "
          } else {
            "This page couldn't be brought up to date. It will keep trying. "
          }
          <Buttons notice={notice}/>
        </p>
      }
    }
  </Notices>
}
